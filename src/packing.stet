// Finds room for one more rectangle among those that have already landed.
//
// A rectangle that fits anywhere can slide up, and then left, until each edge lines up with the
// border or with another rectangle. So only those few places have to be tried.
import ../share/geometry { Length, Offset, Rect }

pub spec fn is_free(spot: Rect, space: Rect, taken: [Rect]) -> Bool {
  space.contains(spot) and every other in taken { not spot.overlaps(other) }
}

// Returns the highest free spot of this size, and the leftmost of those.
pub fn find_spot(space: Rect, taken: [Rect], width: Length, height: Length) -> Rect? {
  claim if result is some(spot) { spot.measures(width, height) and is_free(spot, space, taken) }

  claim every spot: Rect {
    if spot.measures(width, height) and is_free(spot, space, taken) {
      result is some(found) and (found.top, found.left) <= (spot.top, spot.left)
    }
  }

  from_the_left = taken.sorted_by(other => other.left)
  var tops = taken.map(other => other.bottom())
  tops.push(space.top)
  tops.sort()
  for tried, edge in tops {
    invariant every spot: Rect {
      if spot.measures(width, height) and is_free(spot, space, taken) {
        not tops[..tried].has(spot.top)
      }
    }

    top = Offset.of(edge) else continue
    row_start = Rect { left: space.left, top, width, height }
    if slide_right(row_start, space, from_the_left) is some(found) {
      prove every spot: Rect {
        if spot.measures(width, height) and is_free(spot, space, taken) { top <= spot.top }
      } by {
        can_slide_up(spot, space, taken, tops)
      }

      return found
    }
  }

  prove every spot: Rect {
    if spot.measures(width, height) { not is_free(spot, space, taken) }
  } by {
    can_slide_up(spot, space, taken, tops)
  }

  none
}

// If a spot is free, then so is one of the same size, and no lower, whose top is among `tops`.
proof fn can_slide_up(spot: Rect, space: Rect, taken: [Rect], tops: [Int]) {
  require tops.has(space.top) and every other in taken { tops.has(other.bottom()) }
  decreases spot.top
  claim if is_free(spot, space, taken) {
    any higher: Rect {
      higher.measures(spot.width, spot.height)
        and higher.top <= spot.top
        and tops.has(higher.top)
        and is_free(higher, space, taken)
    }
  }

  if is_free(spot, space, taken) and not tops.has(spot.top) {
    can_slide_up(Rect { ..spot, top: spot.top - 1 }, space, taken, tops)
  }
}

spec fn is_level(a: Rect, b: Rect) -> Bool { a.top == b.top and a.measures(b.width, b.height) }

// Moves a spot past whatever is in its way, and returns it if it's still in the space. `taken` is
// in order from the left, so a jump never lands on one that has been passed.
fn slide_right(start: Rect, space: Rect, taken: [Rect]) -> Rect? {
  require start.left == space.left
  proved require every j in 0..taken.size {
    every i in 0..j { taken[i].left <= taken[j].left }
  }

  claim if result is some(found) { is_level(found, start) and is_free(found, space, taken) }

  claim every other: Rect {
    if is_level(other, start) and is_free(other, space, taken) {
      result is some(found) and found.left <= other.left
    }
  }

  var spot = start
  for passed, in_the_way in taken {
    invariant is_level(spot, start) and spot.left >= start.left
    invariant every other in taken[..passed] { not spot.overlaps(other) }

    // A jump only passes over places where the same rectangle would have been in the way.
    invariant every other: Rect {
      if is_level(other, start) and other.left < spot.left { not is_free(other, space, taken) }
    }

    if spot.overlaps(in_the_way) { spot.left = try Offset.of(in_the_way.right()) }
  }

  if space.contains(spot) { spot } else { none }
}
