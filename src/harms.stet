// Proves that a draw's promises rule out the harm that people would mind. Nothing runs this code.
import ../share/cutting
import ../share/geometry { Rect }
import ../share/guillotine { can_be_parted }
import ../share/piece { Spot }
import ../share/sheet { Layout }
import ./landing { Pull }
import ./parting
import ./promises { are_well_placed, boxes, could_land }

// What would spoil a print run is ink on top of ink, or a cut that runs into the cover.
pub proof fn no_run_is_spoiled(pulls: [Pull], layout: Layout, first: Int, second: Int) {
  require layout.flaw() is none and are_well_placed(pulls, layout)
  require 0 <= first < pulls.size and 0 <= second < pulls.size
  claim if pulls[first].spot is some(a) {
    layout.whole().contains(a.box) and not a.box.touches(layout.cover)
  }

  claim if first != second and pulls[first].spot is some(a) and pulls[second].spot is some(b) {
    not a.box.overlaps(b.box)
  }

  spec (earlier, later) = (min(first, second), max(first, second))
  if earlier < later and pulls[earlier].spot is some(a) and pulls[later].spot is some(b) {
    prove pulls[..later][earlier].spot == a
    parting.a_box_that_joins_overlaps_nothing(b.box, boxes(pulls[..later]), a.box)
  }
}

// Nor does the guillotine have to slice anybody's piece to free another.
pub proof fn no_piece_is_sliced(pulls: [Pull], layout: Layout) {
  require are_well_placed(pulls, layout)
  decreases pulls.size
  claim can_be_parted(boxes(pulls))

  if pulls.last() is some(last) {
    spec earlier = pulls[..pulls.size - 1]
    no_piece_is_sliced(earlier, layout)
    if last.spot is some(spot) {
      parting.what_joins_can_be_parted(spot.box, boxes(earlier))
      prove boxes(pulls) == boxes(earlier) + [spot.box]
    } else {
      prove boxes(pulls) == boxes(earlier)
    }
  }
}

// Nor is the operator left to work out the cuts for a new draw by hand.
pub proof fn no_draw_lacks_a_list(pulls: [Pull], layout: Layout, pieces: [Rect]) {
  require layout.flaw() is none and are_well_placed(pulls, layout)
  require guillotine.lie_within(pieces, boxes(pulls)) and pieces.size <= Size.max_items()
  claim if cutting.list_cuts(layout, pieces) returns list { list is not none }

  no_piece_is_sliced(pulls, layout)
  guillotine.trimming_keeps_them_apart(pieces, boxes(pulls))
  prove every box in boxes(pulls) { layout.spare.contains(box) }
  prove every piece in pieces { layout.spare.contains(piece) }
}

// The width and the height that are left of a box once it's trimmed, with the grain along the
// height. This doesn't rest on `footprint`, which the code uses too.
spec fn trimmed(box: Rect, layout: Layout) -> (Int, Int) {
  (across, down) = (box.width - 2 * layout.bleed, box.height - 2 * layout.bleed)
  if layout.grain is :down { (across, down) } else { (down, across) }
}

pub proof fn no_piece_is_spoiled(pulls: [Pull], layout: Layout, turn: Int) {
  require are_well_placed(pulls, layout) and 0 <= turn < pulls.size

  spec piece = pulls[turn].entrant.piece
  claim if pulls[turn].spot is some(Spot { box, .. }) {
    trimmed(box, layout) == (piece.width, piece.height)
      or (piece.may_turn and trimmed(box, layout) == (piece.height, piece.width))
  }
}

// Nobody can point at a gap that their piece would have filled and been cut out of, and say that it
// was skipped or turned for nothing.
pub proof fn no_gap_is_passed_over(pulls: [Pull], layout: Layout, turn: Int, gap: Rect) {
  require promises.are_all_kept(pulls, layout) and 0 <= turn < pulls.size
  require layout.spare.contains(gap) and can_be_parted(boxes(pulls[..turn]) + [gap])

  spec piece = pulls[turn].entrant.piece
  claim if trimmed(gap, layout) == (piece.width, piece.height) {
    pulls[turn].spot is some(spot) and trimmed(spot.box, layout) == (piece.width, piece.height)
  }

  claim if piece.may_turn and trimmed(gap, layout) == (piece.height, piece.width) {
    pulls[turn].spot is not none
  }

  parting.what_can_be_parted_joins(gap, boxes(pulls[..turn]))
  prove if trimmed(gap, layout) == (piece.width, piece.height) {
    could_land(piece, Spot { box: gap, is_turned: false }, layout, boxes(pulls[..turn]))
  }

  prove if piece.may_turn and trimmed(gap, layout) == (piece.height, piece.width) {
    could_land(piece, Spot { box: gap, is_turned: true }, layout, boxes(pulls[..turn]))
  }
}
