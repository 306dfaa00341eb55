// The luck of the draw: the order in which the entries come out of the hat.
import random { Rng }
import ../share/piece { Piece }

pub type Slips = Int where it >= 1

pub data Entrant { member_id: Text, piece: Piece, slips: Slips }

// Pulls slips until the hat is empty. Once someone is pulled, their other slips are set aside.
pub fn pull_all(entrants: List<Entrant>, edit rng: Rng) -> List<Entrant> {
  claim is_permutation(result, entrants)

  var hat = copy entrants
  for pulled in 0..hat.size {
    slip = rng.below(hat[pulled..].sum(entrant => entrant.slips))
    hat.swap(pulled, pulled + holder_of(slip, hat[pulled..]))
  }

  hat
}

// The slips are numbered from 0, through each entrant's in turn.
fn holder_of(slip: Int, entrants: [Entrant]) -> Int {
  var counted = 0
  for position, entrant in entrants {
    counted += entrant.slips
    if slip < counted { return position }
  }

  panic("that slip isn't in the hat")
}
