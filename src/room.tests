import random
import ./parting { slowly_parted }

// This tries every millimeter, in reading order.
fn slow_find_place(space: Rect, winners: [Rect], width: Length, height: Length) -> Rect? {
  for top in space.top..=space.top + space.height - height {
    for left in space.left..=space.left + space.width - width {
      box = Rect { left, top, width, height }
      if not winners.any(winner => winner.overlaps(box)) and slowly_parted(winners + [box]) {
        return box
      }
    }
  }

  none
}

test "it finds the same places as trying every one" (seed: u64) {
  space = Rect { left: 2, top: 1, width: 10 + Int(seed % 11), height: 18 }
  var rng = random.new(seed), room = Room(space)
  for _ in 0..40 {
    (width, height) = (Length(1 + rng.below(7)), Length(1 + rng.below(7)))
    expected = slow_find_place(space, room.winners, width, height)
    expect room.find_place(width, height) == expected

    // A draw doesn't use all that it finds when it's being checked.
    if expected is some(box) and rng.below(4) > 0 { room.add(box) }
  }
}

test "a gap that one size can't use is still there for another" {
  var room = Room(Rect { left: 0, top: 0, width: 30, height: 30 })
  room.add(Rect { left: 0, top: 0, width: 20, height: 10 })
  room.add(Rect { left: 20, top: 0, width: 10, height: 20 })
  room.add(Rect { left: 0, top: 10, width: 10, height: 20 })
  expect room.find_place(each(11, 20), 10) is none
  expect room.find_place(10, 20) == Rect { left: 10, top: 10, width: 10, height: 20 }
}
