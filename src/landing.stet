// Lands the entries on the sheet in the order that they were pulled, and skips those with no place.
import ../share/cutting
import ../share/geometry { Length, Rect }
import ../share/guillotine { can_be_parted }
import ../share/piece { Piece, Spot }
import ../share/sheet { Layout }
import ./hat { Entrant }
import ./packing
import ./parting { can_join }
import ./room { Room }

// One entry's turn in a draw. It has a spot if it won. `no_clean_cut` says that it was skipped
// though it had a gap, which never happened before cuts were checked.
pub data Pull { entrant: Entrant, spot: Spot?, no_clean_cut: Bool = false }

pub fn land_all(order: [Entrant], layout: Layout) -> List<Pull> {
  claim result.map(pull => pull.entrant) == order
  claim are_well_placed(result, layout)
  claim skips_are_fair(result, layout)
  claim have_best_places(result, layout)
  claim have_true_reasons(result, layout)

  var pulls = List<Pull>(), room = Room(layout.spare)
  for entrant in order {
    invariant room.space == layout.spare and room.winners == boxes(pulls)
    invariant are_well_placed(pulls, layout) and skips_are_fair(pulls, layout)
    invariant have_best_places(pulls, layout) and have_true_reasons(pulls, layout)

    spot = find_place(entrant.piece, layout, edit room)
    no_clean_cut = spot is none and has_gap(entrant.piece, layout, room.winners)
    if spot is some(won) { room.add(won.box) }
    pulls.push(Pull { entrant, spot, no_clean_cut })
  }

  pulls
}

// A piece is turned only as a last resort.
fn find_place(piece: Piece, layout: Layout, edit room: Room) -> Spot? {
  proved require room.space == layout.spare
  claim room.space == old room.space and room.winners == old room.winners
  claim if result is some(spot) { could_land(piece, spot, layout, room.winners) }
  claim every spot: Spot {
    if could_land(piece, spot, layout, room.winners) {
      result is some(found) and is_no_worse(found, spot)
    }
  }

  with_grain = find_place_facing(piece, layout, edit room, is_turned: false)
  if with_grain is not none or not piece.may_turn { return with_grain }
  find_place_facing(piece, layout, edit room, is_turned: true)
}

fn find_place_facing(piece: Piece, layout: Layout, edit room: Room, is_turned: Bool) -> Spot? {
  (width, height) = piece.footprint(layout, is_turned)
  Spot { box: try room.find_place(try Length.of(width), try Length.of(height)), is_turned }
}

fn has_gap(piece: Piece, layout: Layout, winners: [Rect]) -> Bool {
  claim result == any spot: Spot { is_gap(piece, spot, layout, winners) }

  find_gap(piece, layout, winners, is_turned: false) is not none
    or (piece.may_turn and find_gap(piece, layout, winners, is_turned: true) is not none)
}

fn find_gap(piece: Piece, layout: Layout, winners: [Rect], is_turned: Bool) -> Spot? {
  (width, height) = piece.footprint(layout, is_turned)
  box = try packing.find_spot(layout.spare, winners, try Length.of(width), try Length.of(height))
  Spot { box, is_turned }
}

// ## What a draw promises

// The spot is in the spare corner, is the piece's size with its bleed, and is turned only by leave.
fn suits(spot: Spot, piece: Piece, layout: Layout) -> Bool {
  (width, height) = piece.footprint(layout, spot.is_turned)
  layout.spare.contains(spot.box)
    and spot.box.measures(width, height)
    and (piece.may_turn or not spot.is_turned)
}

spec fn boxes(pulls: [Pull]) -> [Rect] { pulls.filter_map(pull => pull.spot?.box) }

spec fn is_gap(piece: Piece, spot: Spot, layout: Layout, winners: [Rect]) -> Bool {
  suits(spot, piece, layout) and every winner in winners { not spot.box.overlaps(winner) }
}

spec fn could_land(piece: Piece, spot: Spot, layout: Layout, winners: [Rect]) -> Bool {
  suits(spot, piece, layout) and can_join(spot.box, winners)
}

spec fn are_well_placed(pulls: [Pull], layout: Layout) -> Bool {
  every turn in 0..pulls.size {
    if pulls[turn].spot is some(spot) {
      could_land(pulls[turn].entrant.piece, spot, layout, boxes(pulls[..turn]))
    }
  }
}

spec fn skips_are_fair(pulls: [Pull], layout: Layout) -> Bool {
  every turn in 0..pulls.size {
    every spot: Spot {
      if pulls[turn].spot is none {
        not could_land(pulls[turn].entrant.piece, spot, layout, boxes(pulls[..turn]))
      }
    }
  }
}

// A place with the grain beats any that's turned. After that, the highest wins, then the leftmost.
fn is_no_worse(spot: Spot, other: Spot) -> Bool {
  if spot.is_turned != other.is_turned { return other.is_turned }
  (spot.box.top, spot.box.left) <= (other.box.top, other.box.left)
}

spec fn have_best_places(pulls: [Pull], layout: Layout) -> Bool {
  every turn in 0..pulls.size {
    every other: Spot {
      if pulls[turn].spot is some(spot)
          and could_land(pulls[turn].entrant.piece, other, layout, boxes(pulls[..turn])) {
        is_no_worse(spot, other)
      }
    }
  }
}

spec fn have_true_reasons(pulls: [Pull], layout: Layout) -> Bool {
  every turn in 0..pulls.size {
    pulls[turn].no_clean_cut
      == (pulls[turn].spot is none and any spot: Spot {
        is_gap(pulls[turn].entrant.piece, spot, layout, boxes(pulls[..turn]))
      })
  }
}

pub spec fn land_fairly(pulls: [Pull], layout: Layout) -> Bool {
  are_well_placed(pulls, layout)
    and skips_are_fair(pulls, layout)
    and have_best_places(pulls, layout)
    and have_true_reasons(pulls, layout)
}

// ## What the store runs on every draw before it's saved

pub fn is_printable(pulls: [Pull], layout: Layout) -> Bool {
  claim result == are_well_placed(pulls, layout)

  var winners = List<Rect>()
  for turn, pull in pulls {
    invariant winners == boxes(pulls[..turn]) and are_well_placed(pulls[..turn], layout)

    spot = pull.spot else continue
    if not suits(spot, pull.entrant.piece, layout) { return false }
    if parting.find_snag(spot.box, winners) is not none { return false }
    winners.push(spot.box)
  }

  true
}

pub fn skips_only_for_lack_of_a_place(pulls: [Pull], layout: Layout) -> Bool {
  claim result == skips_are_fair(pulls, layout)

  var room = Room(layout.spare)
  for turn, pull in pulls {
    invariant room.space == layout.spare and room.winners == boxes(pulls[..turn])
    invariant skips_are_fair(pulls[..turn], layout)

    if pull.spot is some(spot) {
      room.add(spot.box)
    } else if find_place(pull.entrant.piece, layout, edit room) is not none {
      return false
    }
  }

  true
}

pub fn gives_best_places(pulls: [Pull], layout: Layout) -> Bool {
  claim result == have_best_places(pulls, layout)

  var room = Room(layout.spare)
  for turn, pull in pulls {
    invariant room.space == layout.spare and room.winners == boxes(pulls[..turn])
    invariant have_best_places(pulls[..turn], layout)

    spot = pull.spot else continue
    best = find_place(pull.entrant.piece, layout, edit room)
    if best is some(other) and not is_no_worse(spot, other) { return false }
    room.add(spot.box)
  }

  true
}

pub fn gives_true_reasons(pulls: [Pull], layout: Layout) -> Bool {
  claim result == have_true_reasons(pulls, layout)

  var winners = List<Rect>()
  for turn, Pull { entrant, spot, no_clean_cut } in pulls {
    invariant winners == boxes(pulls[..turn]) and have_true_reasons(pulls[..turn], layout)

    if no_clean_cut != (spot is none and has_gap(entrant.piece, layout, winners)) { return false }
    if spot is some(won) { winners.push(won.box) }
  }

  true
}

// ## The harm that those promises rule out

// What would spoil a print run is ink on top of ink, or a cut that runs into the cover.
pub proof fn no_run_is_spoiled(pulls: [Pull], layout: Layout, first: Int, second: Int) {
  require layout.flaw() is none and are_well_placed(pulls, layout)
  require 0 <= first < pulls.size and 0 <= second < pulls.size
  claim if pulls[first].spot is some(a) {
    layout.whole().contains(a.box) and not a.box.touches(layout.cover)
  }

  claim if first != second and pulls[first].spot is some(a) and pulls[second].spot is some(b) {
    not a.box.overlaps(b.box)
  }

  spec (earlier, later) = (min(first, second), max(first, second))
  if earlier < later and pulls[earlier].spot is some(a) and pulls[later].spot is some(b) {
    prove pulls[..later][earlier].spot == a
    parting.a_box_that_joins_overlaps_nothing(b.box, boxes(pulls[..later]), a.box)
  }
}

// Nor does the guillotine have to slice anybody's piece to free another.
pub proof fn no_piece_is_sliced(pulls: [Pull], layout: Layout) {
  require are_well_placed(pulls, layout)
  decreases pulls.size
  claim can_be_parted(boxes(pulls))

  if pulls.last() is some(last) {
    spec earlier = pulls[..pulls.size - 1]
    no_piece_is_sliced(earlier, layout)
    if last.spot is some(spot) {
      parting.what_joins_can_be_parted(spot.box, boxes(earlier))
      prove boxes(pulls) == boxes(earlier) + [spot.box]
    } else {
      prove boxes(pulls) == boxes(earlier)
    }
  }
}

// Nor is the operator left to work out the cuts for a new draw by hand.
pub proof fn no_draw_lacks_a_list(pulls: [Pull], layout: Layout, pieces: [Rect]) {
  require layout.flaw() is none and are_well_placed(pulls, layout)
  require guillotine.lie_within(pieces, boxes(pulls)) and pieces.size <= Size.max_items()
  claim if cutting.list_cuts(layout, pieces) returns list { list is not none }

  no_piece_is_sliced(pulls, layout)
  guillotine.trimming_keeps_them_apart(pieces, boxes(pulls))
  prove every box in boxes(pulls) { layout.spare.contains(box) }
  prove every piece in pieces { layout.spare.contains(piece) }
}

// The width and the height that are left of a box once it's trimmed, with the grain along the
// height. This doesn't rest on `footprint`, which the code uses too.
spec fn trimmed(box: Rect, layout: Layout) -> (Int, Int) {
  (across, down) = (box.width - 2 * layout.bleed, box.height - 2 * layout.bleed)
  if layout.grain is :down { (across, down) } else { (down, across) }
}

pub proof fn no_piece_is_spoiled(pulls: [Pull], layout: Layout, turn: Int) {
  require are_well_placed(pulls, layout) and 0 <= turn < pulls.size

  spec piece = pulls[turn].entrant.piece
  claim if pulls[turn].spot is some(Spot { box, .. }) {
    trimmed(box, layout) == (piece.width, piece.height)
      or (piece.may_turn and trimmed(box, layout) == (piece.height, piece.width))
  }
}

// Nobody can point at a gap that their piece would have filled and been cut out of, and say that it
// was skipped or turned for nothing.
pub proof fn no_gap_is_passed_over(pulls: [Pull], layout: Layout, turn: Int, gap: Rect) {
  require land_fairly(pulls, layout) and 0 <= turn < pulls.size
  require layout.spare.contains(gap) and can_be_parted(boxes(pulls[..turn]) + [gap])

  spec piece = pulls[turn].entrant.piece
  claim if trimmed(gap, layout) == (piece.width, piece.height) {
    pulls[turn].spot is some(spot) and trimmed(spot.box, layout) == (piece.width, piece.height)
  }

  claim if piece.may_turn and trimmed(gap, layout) == (piece.height, piece.width) {
    pulls[turn].spot is not none
  }

  parting.what_can_be_parted_joins(gap, boxes(pulls[..turn]))
  prove if trimmed(gap, layout) == (piece.width, piece.height) {
    could_land(piece, Spot { box: gap, is_turned: false }, layout, boxes(pulls[..turn]))
  }

  prove if piece.may_turn and trimmed(gap, layout) == (piece.height, piece.width) {
    could_land(piece, Spot { box: gap, is_turned: true }, layout, boxes(pulls[..turn]))
  }
}
