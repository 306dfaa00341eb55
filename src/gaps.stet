// Whether a skipped piece had a gap, which tells "No clean cut" from "No room". A gap takes no
// account of the guillotine, so nothing lands by this file. room.stet finds the winners' places.
import ../share/geometry { Length, Offset, Rect }
import ../share/piece { Piece, Spot }
import ../share/sheet { Layout }
import ./promises { is_gap }

pub fn has_gap(piece: Piece, layout: Layout, winners: [Rect]) -> Bool {
  claim result == any spot: Spot { is_gap(piece, spot, layout, winners) }

  find_gap_facing(piece, layout, winners, is_turned: false) is not none
    or (piece.may_turn and find_gap_facing(piece, layout, winners, is_turned: true) is not none)
}

fn find_gap_facing(piece: Piece, layout: Layout, winners: [Rect], is_turned: Bool) -> Spot? {
  (width, height) = piece.footprint(layout, is_turned)
  box = try find_gap(layout.spare, winners, try Length.of(width), try Length.of(height))
  Spot { box, is_turned }
}

spec fn is_free(box: Rect, space: Rect, winners: [Rect]) -> Bool {
  space.contains(box) and every other in winners { not box.overlaps(other) }
}

// Returns the highest gap of this size, and the leftmost of those. A box that fits anywhere can
// slide up, and then left, until each edge lines up with the border or with a winner. So only those
// few boxes have to be tried.
fn find_gap(space: Rect, winners: [Rect], width: Length, height: Length) -> Rect? {
  claim if result is some(box) { box.measures(width, height) and is_free(box, space, winners) }

  claim every box: Rect {
    if box.measures(width, height) and is_free(box, space, winners) {
      result is some(found) and (found.top, found.left) <= (box.top, box.left)
    }
  }

  from_the_left = winners.sorted_by(other => other.left)
  var tops = winners.map(other => other.bottom())
  tops.push(space.top)
  tops.sort()
  for tried, edge in tops {
    invariant every box: Rect {
      if box.measures(width, height) and is_free(box, space, winners) {
        not tops[..tried].has(box.top)
      }
    }

    top = Offset.of(edge) else continue
    row_start = Rect { left: space.left, top, width, height }
    if slide_right(row_start, space, from_the_left) is some(found) {
      prove every box: Rect {
        if box.measures(width, height) and is_free(box, space, winners) { top <= box.top }
      } by {
        can_slide_up(box, space, winners, tops)
      }

      return found
    }
  }

  prove every box: Rect {
    if box.measures(width, height) { not is_free(box, space, winners) }
  } by {
    can_slide_up(box, space, winners, tops)
  }

  none
}

// If a box is free, then so is one of the same size, and no lower, whose top is among `tops`.
proof fn can_slide_up(box: Rect, space: Rect, winners: [Rect], tops: [Int]) {
  require tops.has(space.top) and every other in winners { tops.has(other.bottom()) }
  decreases box.top
  claim if is_free(box, space, winners) {
    any higher: Rect {
      higher.measures(box.width, box.height)
        and higher.top <= box.top
        and tops.has(higher.top)
        and is_free(higher, space, winners)
    }
  }

  if is_free(box, space, winners) and not tops.has(box.top) {
    can_slide_up(Rect { ..box, top: box.top - 1 }, space, winners, tops)
  }
}

spec fn is_level(a: Rect, b: Rect) -> Bool { a.top == b.top and a.measures(b.width, b.height) }

// Moves a box past whatever is in its way, and returns it if it's still in the space. `winners` is
// in order from the left, so a jump never lands on one that has been passed.
fn slide_right(start: Rect, space: Rect, winners: [Rect]) -> Rect? {
  require start.left == space.left
  proved require every j in 0..winners.size {
    every i in 0..j { winners[i].left <= winners[j].left }
  }

  claim if result is some(found) { is_level(found, start) and is_free(found, space, winners) }

  claim every other: Rect {
    if is_level(other, start) and is_free(other, space, winners) {
      result is some(found) and found.left <= other.left
    }
  }

  var box = start
  for passed, in_the_way in winners {
    invariant is_level(box, start) and box.left >= start.left
    invariant every other in winners[..passed] { not box.overlaps(other) }

    // A jump only passes over places where the same rectangle would have been in the way.
    invariant every other: Rect {
      if is_level(other, start) and other.left < box.left { not is_free(other, space, winners) }
    }

    if box.overlaps(in_the_way) { box.left = try Offset.of(in_the_way.right()) }
  }

  if space.contains(box) { box } else { none }
}
