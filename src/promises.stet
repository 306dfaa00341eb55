// What a draw promises about where its pieces land. landing.stet keeps these promises,
// promise_checks.stet tests them under the same names, and harms.stet proves what they rule out.
import ../share/geometry { Rect }
import ../share/piece { Piece, Spot }
import ../share/sheet { Layout }
import ./landing { Pull }
import ./parting { can_join }

// The spot is in the spare corner, is the piece's size with its bleed, and is turned only by leave.
pub fn could_hold(spot: Spot, piece: Piece, layout: Layout) -> Bool {
  (width, height) = piece.footprint(layout, spot.is_turned)
  layout.spare.contains(spot.box)
    and spot.box.measures(width, height)
    and (piece.may_turn or not spot.is_turned)
}

pub spec fn boxes(pulls: [Pull]) -> [Rect] { pulls.filter_map(pull => pull.spot?.box) }

pub spec fn is_gap(piece: Piece, spot: Spot, layout: Layout, winners: [Rect]) -> Bool {
  could_hold(spot, piece, layout) and every winner in winners { not spot.box.overlaps(winner) }
}

pub spec fn could_land(piece: Piece, spot: Spot, layout: Layout, winners: [Rect]) -> Bool {
  could_hold(spot, piece, layout) and can_join(spot.box, winners)
}

// A place with the grain beats any that's turned. After that, the highest wins, then the leftmost.
pub fn is_no_worse(spot: Spot, other: Spot) -> Bool {
  if spot.is_turned != other.is_turned { return other.is_turned }
  (spot.box.top, spot.box.left) <= (other.box.top, other.box.left)
}

// ## The four promises

// Each winner lies as it was entered, where it and the earlier ones can be parted.
pub spec fn are_well_placed(pulls: [Pull], layout: Layout) -> Bool {
  every turn in 0..pulls.size {
    if pulls[turn].spot is some(spot) {
      could_land(pulls[turn].entrant.piece, spot, layout, boxes(pulls[..turn]))
    }
  }
}

// A piece is skipped only if there's no place for it.
pub spec fn have_fair_skips(pulls: [Pull], layout: Layout) -> Bool {
  every turn in 0..pulls.size {
    every spot: Spot {
      if pulls[turn].spot is none {
        not could_land(pulls[turn].entrant.piece, spot, layout, boxes(pulls[..turn]))
      }
    }
  }
}

// No winner had a better place than the one that it got.
pub spec fn have_best_places(pulls: [Pull], layout: Layout) -> Bool {
  every turn in 0..pulls.size {
    every other: Spot {
      if pulls[turn].spot is some(spot)
          and could_land(pulls[turn].entrant.piece, other, layout, boxes(pulls[..turn])) {
        is_no_worse(spot, other)
      }
    }
  }
}

// A piece is marked as having no clean cut just if it's skipped though it had a gap.
pub spec fn have_true_reasons(pulls: [Pull], layout: Layout) -> Bool {
  every turn in 0..pulls.size {
    pulls[turn].no_clean_cut
      == (pulls[turn].spot is none and any spot: Spot {
        is_gap(pulls[turn].entrant.piece, spot, layout, boxes(pulls[..turn]))
      })
  }
}

pub spec fn are_all_kept(pulls: [Pull], layout: Layout) -> Bool {
  are_well_placed(pulls, layout)
    and have_fair_skips(pulls, layout)
    and have_best_places(pulls, layout)
    and have_true_reasons(pulls, layout)
}
