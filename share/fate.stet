// What became of a piece in a draw.
import ./piece { Spot }

// A piece that was skipped had no room at all, or only gaps that it couldn't have been cut out of.
pub type Fate = won(Spot) | no_room | no_clean_cut

pub fn Fate.spot(self) -> Spot? {
  if self is :won(spot) { spot } else { none }
}
