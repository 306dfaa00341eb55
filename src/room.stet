// Finds the best place for one more box, among those where the winners could still be parted.
//
// It tries the best corner of the openings that it knows. If that makes a knot, it cuts everything
// that the same snag would catch out of the openings, and tries again. More winners never undo a
// knot, so what it learns holds for the rest of the draw, and for pieces of every size.
import ../share/geometry { Length, Rect }
import ../share/guillotine { Half, Line }
import ./parting { Snag, can_join }

pub type Room { pub readonly space: Rect, pub readonly winners: List<Rect>, openings: List<Rect> }
  claim every opening in @openings { @space.contains(opening) }
  claim every box: Rect {
    if is_place(box, @space, @winners) { lies_in(box, @openings) }
  }

pub spec fn is_place(box: Rect, space: Rect, winners: [Rect]) -> Bool {
  space.contains(box) and can_join(box, winners)
}

spec fn lies_in(box: Rect, openings: [Rect]) -> Bool {
  any opening in openings { opening.contains(box) }
}

pub fn Room.new(space: Rect) -> Room {
  claim result.space == space and result.winners.is_empty()

  Room { space, winners: [], openings: [space] }
}

pub fn Room.add(edit self, winner: Rect) {
  claim @space == old @space and @winners == old @winners + [winner]

  @openings = without(parting.snag_of([winner]), @openings)
  @winners.push(winner)
}

// Returns the highest place of this size, and the leftmost of those.
pub fn Room.find_place(edit self, width: Length, height: Length) -> Rect? {
  claim @space == old @space and @winners == old @winners
  claim if result is some(box) {
    box.measures(width, height) and is_place(box, @space, @winners)
  }

  claim every box: Rect {
    if box.measures(width, height) and is_place(box, @space, @winners) {
      result is some(found) and (found.top, found.left) <= (box.top, box.left)
    }
  }

  loop {
    large_enough = @openings.filter(opening => width <= opening.width and height <= opening.height)
    best = try large_enough.min_by(opening => (opening.top, opening.left))
    box = Rect { ..best, width, height }
    snag = parting.find_snag(box, @winners) else return box
    @openings = without(snag, @openings)
  }
}

// Openings overlap, so one that's caught gives way to as many as four: one on each side.
fn without(snag: Snag, openings: [Rect]) -> List<Rect> {
  claim every box: Rect {
    lies_in(box, result) == (lies_in(box, openings) and not snag.catches(box))
  }

  var kept = openings.filter(opening => not snag.catches(opening))
  for passed, opening in openings {
    invariant every box: Rect {
      if lies_in(box, kept) { lies_in(box, openings) and not snag.catches(box) }
    }

    invariant every box: Rect {
      every i, other in openings {
        if other.contains(box)
            and not snag.catches(box)
            and (i < passed or not snag.catches(other)) {
          lies_in(box, kept)
        }
      }
    }

    if not snag.catches(opening) { continue }
    keep(edit kept, Line { direction: :down, at: snag.left }.half_of(opening, :before))
    keep(edit kept, Line { direction: :down, at: snag.right }.half_of(opening, :after))
    keep(edit kept, Line { direction: :across, at: snag.top }.half_of(opening, :before))
    keep(edit kept, Line { direction: :across, at: snag.bottom }.half_of(opening, :after))
  }

  kept
}

// An opening that lies within another adds nothing, and would slow every later search.
fn keep(edit openings: List<Rect>, rest: Rect?) {
  claim every box: Rect {
    lies_in(box, openings)
      == (lies_in(box, old openings) or (rest is some(it) and it.contains(box)))
  }

  added = rest else return
  if openings.any(opening => opening.contains(added)) { return }
  openings.retain(opening => not added.contains(opening))
  openings.push(added)
}
