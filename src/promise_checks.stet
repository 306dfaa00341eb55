// What the store runs on every draw before it's saved. Each is proved to test just the promise of
// the same name.
import ../share/geometry { Rect }
import ../share/sheet { Layout }
import ./gaps { has_gap }
import ./landing { Pull }
import ./parting
import ./promises { boxes, could_hold, is_no_worse }
import ./room { Room }

pub fn are_well_placed(pulls: [Pull], layout: Layout) -> Bool {
  claim result == promises.are_well_placed(pulls, layout)

  var winners = List<Rect>()
  for turn, pull in pulls {
    invariant winners == boxes(pulls[..turn]) and promises.are_well_placed(pulls[..turn], layout)

    spot = pull.spot else continue
    if not could_hold(spot, pull.entrant.piece, layout) { return false }
    if parting.find_snag(spot.box, winners) is not none { return false }
    winners.push(spot.box)
  }

  true
}

pub fn have_fair_skips(pulls: [Pull], layout: Layout) -> Bool {
  claim result == promises.have_fair_skips(pulls, layout)

  var room = Room(layout.spare)
  for turn, pull in pulls {
    invariant room.space == layout.spare and room.winners == boxes(pulls[..turn])
    invariant promises.have_fair_skips(pulls[..turn], layout)

    if pull.spot is some(spot) {
      room.add(spot.box)
    } else if landing.find_place(pull.entrant.piece, layout, edit room) is not none {
      return false
    }
  }

  true
}

pub fn have_best_places(pulls: [Pull], layout: Layout) -> Bool {
  claim result == promises.have_best_places(pulls, layout)

  var room = Room(layout.spare)
  for turn, pull in pulls {
    invariant room.space == layout.spare and room.winners == boxes(pulls[..turn])
    invariant promises.have_best_places(pulls[..turn], layout)

    spot = pull.spot else continue
    best = landing.find_place(pull.entrant.piece, layout, edit room)
    if best is some(other) and not is_no_worse(spot, other) { return false }
    room.add(spot.box)
  }

  true
}

pub fn have_true_reasons(pulls: [Pull], layout: Layout) -> Bool {
  claim result == promises.have_true_reasons(pulls, layout)

  var winners = List<Rect>()
  for turn, Pull { entrant, spot, no_clean_cut } in pulls {
    invariant winners == boxes(pulls[..turn]) and promises.have_true_reasons(pulls[..turn], layout)

    if no_clean_cut != (spot is none and has_gap(entrant.piece, layout, winners)) { return false }

    if spot is some(won) { winners.push(won.box) }
  }

  true
}
