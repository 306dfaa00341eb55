// Lands the entries on the sheet in the order that they were pulled, and skips those with no place.
import ../share/fate { Fate }
import ../share/geometry { Length }
import ../share/piece { Piece, Spot }
import ../share/sheet { Layout }
import ./gaps { has_gap }
import ./hat { Entrant }
import ./promises {
  are_well_placed, boxes, could_land, have_best_places, have_fair_skips, have_true_reasons,
  is_no_worse,
}
import ./room { Room }

// One entry's turn in a draw, as it's saved. It has a spot if it won. `no_clean_cut` says that it
// was skipped though it had a gap, which never happened before cuts were checked.
pub data Pull { entrant: Entrant, spot: Spot?, no_clean_cut: Bool = false }

// Whatever counts or shows a result goes by this, and not by those two fields.
pub fn Pull.fate(self) -> Fate {
  if @spot is some(spot) { return :won(spot) }
  if @no_clean_cut { :no_clean_cut } else { :no_room }
}

pub fn land_all(order: [Entrant], layout: Layout) -> List<Pull> {
  claim result.map(pull => pull.entrant) == order
  claim are_well_placed(result, layout)
  claim have_fair_skips(result, layout)
  claim have_best_places(result, layout)
  claim have_true_reasons(result, layout)

  var pulls = List<Pull>(), room = Room(layout.spare)
  for entrant in order {
    invariant room.space == layout.spare and room.winners == boxes(pulls)
    invariant are_well_placed(pulls, layout) and have_fair_skips(pulls, layout)
    invariant have_best_places(pulls, layout) and have_true_reasons(pulls, layout)

    spot = find_place(entrant.piece, layout, edit room)
    no_clean_cut = spot is none and has_gap(entrant.piece, layout, room.winners)
    if spot is some(won) { room.add(won.box) }
    pulls.push(Pull { entrant, spot, no_clean_cut })
  }

  pulls
}

// A piece is turned only as a last resort.
pub fn find_place(piece: Piece, layout: Layout, edit room: Room) -> Spot? {
  proved require room.space == layout.spare
  claim room.space == old room.space and room.winners == old room.winners
  claim if result is some(spot) { could_land(piece, spot, layout, room.winners) }
  claim every spot: Spot {
    if could_land(piece, spot, layout, room.winners) {
      result is some(found) and is_no_worse(found, spot)
    }
  }

  with_grain = find_place_facing(piece, layout, edit room, is_turned: false)
  if with_grain is not none or not piece.may_turn { return with_grain }
  find_place_facing(piece, layout, edit room, is_turned: true)
}

fn find_place_facing(piece: Piece, layout: Layout, edit room: Room, is_turned: Bool) -> Spot? {
  (width, height) = piece.footprint(layout, is_turned)
  Spot { box: try room.find_place(try Length.of(width), try Length.of(height)), is_turned }
}
