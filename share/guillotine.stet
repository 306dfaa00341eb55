// What a guillotine can do, which is to cut straight across a whole pile.
import ./geometry { Length, Offset, Rect }

// A down cut is parallel to the sheet's left edge, and an across cut to its top.
pub type Direction = down | across

// `at` is measured from the sheet's left edge for a down cut, and from its top for an across cut.
pub data Line { direction: Direction, at: Int }

// What's before a line is left of it or above it.
pub type Half = before | after

// The first and the last edge that run in this direction.
pub fn start(box: Rect, direction: Direction) -> Int {
  if direction is :down { box.left } else { box.top }
}

pub fn end(box: Rect, direction: Direction) -> Int {
  if direction is :down { box.right() } else { box.bottom() }
}

// Whether all of the box is on this side of the line.
pub fn Line.leaves(self, box: Rect, half: Half) -> Bool {
  if half is :before { end(box, @direction) <= @at } else { @at <= start(box, @direction) }
}

// A line that runs along an edge doesn't cross the box.
pub fn Line.crosses(self, box: Rect) -> Bool { start(box, @direction) < @at < end(box, @direction) }

// Returns as much of the box as is on this side of the line, or none if there isn't any.
pub fn Line.half_of(self, box: Rect, half: Half) -> Rect? {
  claim every inner: Rect {
    (result is some(rest) and rest.contains(inner))
      == (box.contains(inner) and @leaves(inner, half))
  }

  var first = start(box, @direction), last = end(box, @direction)
  if half is :before { last = min(last, @at) } else { first = max(first, @at) }
  if last <= first { return none }
  (offset, length) = (try Offset.of(first), Length(last - first))
  match @direction {
    :down => Rect { ..box, left: offset, width: length }
    :across => Rect { ..box, top: offset, height: length }
  }
}

pub spec fn Line.is_clear_of(self, boxes: [Rect]) -> Bool {
  every box in boxes { not @crosses(box) }
}

// Returns the first line, from this one on, that crosses none of the boxes.
pub fn next_clear(from: Line, boxes: [Rect]) -> Line {
  claim result.direction == from.direction and result.at >= from.at and result.is_clear_of(boxes)
  claim every line: Line {
    if line.direction == from.direction and from.at <= line.at < result.at {
      not line.is_clear_of(boxes)
    }
  }

  var line = from
  loop {
    was_at = line.at
    for box in boxes {
      if line.crosses(box) { line.at = end(box, line.direction) }
    }

    if line.at == was_at { return line }
  }
}

// The same, going left or up. Winners mostly land in reading order, so it's quicker from the last.
pub fn previous_clear(from: Line, boxes: [Rect]) -> Line {
  claim result.direction == from.direction and result.at <= from.at and result.is_clear_of(boxes)
  claim every line: Line {
    if line.direction == from.direction and result.at < line.at <= from.at {
      not line.is_clear_of(boxes)
    }
  }

  var line = from
  loop {
    was_at = line.at
    for _, box in reverse boxes {
      if line.crosses(box) { line.at = start(box, line.direction) }
    }

    if line.at == was_at { return line }
  }
}
