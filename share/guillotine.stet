// What a guillotine can do, which is to cut straight across a whole pile.
import ./geometry { Length, Offset, Rect }

// A down cut is parallel to the sheet's left edge, and an across cut to its top.
pub type Direction = down | across

// `at` is measured from the sheet's left edge for a down cut, and from its top for an across cut.
pub data Line { direction: Direction, at: Int }

// What's before a line is left of it or above it.
pub type Half = before | after

// The first and the last edge that run in this direction.
pub fn start(box: Rect, direction: Direction) -> Int {
  if direction is :down { box.left } else { box.top }
}

pub fn end(box: Rect, direction: Direction) -> Int {
  if direction is :down { box.right() } else { box.bottom() }
}

// Whether all of the box is on this side of the line.
pub fn Line.leaves(self, box: Rect, half: Half) -> Bool {
  if half is :before { end(box, @direction) <= @at } else { @at <= start(box, @direction) }
}

// A line that runs along an edge doesn't cross the box.
pub fn Line.crosses(self, box: Rect) -> Bool { start(box, @direction) < @at < end(box, @direction) }

// Returns as much of the box as is on this side of the line, or none if there isn't any.
pub fn Line.half_of(self, box: Rect, half: Half) -> Rect? {
  claim every inner: Rect {
    (result is some(rest) and rest.contains(inner))
      == (box.contains(inner) and @leaves(inner, half))
  }

  var first = start(box, @direction), last = end(box, @direction)
  if half is :before { last = min(last, @at) } else { first = max(first, @at) }
  if last <= first { return none }
  (offset, length) = (try Offset.of(first), Length(last - first))
  match @direction {
    :down => Rect { ..box, left: offset, width: length }
    :across => Rect { ..box, top: offset, height: length }
  }
}

pub spec fn Line.is_clear_of(self, boxes: [Rect]) -> Bool {
  every box in boxes { not @crosses(box) }
}

// Returns the first line, from this one on, that crosses none of the boxes.
pub fn next_clear(from: Line, boxes: [Rect]) -> Line {
  claim result.direction == from.direction and result.at >= from.at and result.is_clear_of(boxes)
  claim every line: Line {
    if line.direction == from.direction and from.at <= line.at < result.at {
      not line.is_clear_of(boxes)
    }
  }

  var line = from
  loop {
    was_at = line.at
    for passed, box in boxes {
      invariant line.at >= was_at and if line.at == was_at { line.is_clear_of(boxes[..passed]) }

      if line.crosses(box) { line.at = end(box, line.direction) }
    }

    if line.at == was_at { return line }
  }
}

// The same, going left or up. Winners mostly land in reading order, so it's quicker from the last.
pub fn previous_clear(from: Line, boxes: [Rect]) -> Line {
  claim result.direction == from.direction and result.at <= from.at and result.is_clear_of(boxes)
  claim every line: Line {
    if line.direction == from.direction and result.at < line.at <= from.at {
      not line.is_clear_of(boxes)
    }
  }

  var line = from
  loop {
    was_at = line.at
    for _, box in reverse boxes {
      if line.crosses(box) { line.at = start(box, line.direction) }
    }

    if line.at == was_at { return line }
  }
}

// ## What it means that boxes can be parted

// Whether some square millimeter of the box is on this side of the line.
spec fn has_paper(box: Rect, line: Line, half: Half) -> Bool {
  any x: Int {
    any y: Int {
      box.covers(x, y)
        and ((if line.direction is :down { x } else { y }) < line.at) == (half is :before)
    }
  }
}

// The code and its claims share these two tests, so each is tied to the paper.
pub proof fn to_cross_is_to_leave_paper_on_both_sides(line: Line, box: Rect) {
  claim line.crosses(box) == (has_paper(box, line, :before) and has_paper(box, line, :after))
  claim line.leaves(box, :before) != has_paper(box, line, :after)
  claim line.leaves(box, :after) != has_paper(box, line, :before)

  prove box.covers(box.left, box.top) and box.covers(box.right() - 1, box.bottom() - 1)
}

// The line crosses none of the boxes, and has some on each side.
pub spec fn Line.parts(self, boxes: [Rect]) -> Bool {
  @is_clear_of(boxes)
    and any box in boxes { @leaves(box, :before) }
    and any box in boxes { @leaves(box, :after) }
}

pub spec fn Line.side(self, boxes: [Rect], half: Half) -> [Rect] {
  boxes.filter(box => @leaves(box, half))
}

// One cut from edge to edge, and then such cuts on each part, can leave each box alone.
pub spec fn can_be_parted(boxes: [Rect]) -> Bool {
  decreases boxes.size

  boxes.size <= 1 or any line: Line {
    line.parts(boxes)
      and can_be_parted(line.side(boxes, :before))
      and can_be_parted(line.side(boxes, :after))
  }
}

// A cut never spoils a later one: whatever it leaves on one side can still be parted.
pub proof fn any_cut_will_do(boxes: [Rect], cut: Line, half: Half) {
  decreases boxes.size
  claim if can_be_parted(boxes) { can_be_parted(cut.side(boxes, half)) }

  spec rest = cut.side(boxes, half)
  prove every line: Line {
    if line.parts(boxes)
        and can_be_parted(line.side(boxes, :before))
        and can_be_parted(line.side(boxes, :after)) {
      can_be_parted(rest)
    }
  } by {
    any_cut_will_do(line.side(boxes, :before), cut, half)
    any_cut_will_do(line.side(boxes, :after), cut, half)
    cuts_commute(boxes, line, :before, cut, half)
    cuts_commute(boxes, line, :after, cut, half)
    prove can_be_parted(line.side(rest, :before)) and can_be_parted(line.side(rest, :after))
    prove line.parts(rest) or line.side(rest, :before) == rest or line.side(rest, :after) == rest
  }
}

proof fn cuts_commute(boxes: [Rect], a: Line, a_half: Half, b: Line, b_half: Half) {
  claim a.side(b.side(boxes, b_half), a_half) == b.side(a.side(boxes, a_half), b_half)
}

// Each of `pieces` lies within the box in the same position.
pub spec fn lie_within(pieces: [Rect], boxes: [Rect]) -> Bool {
  pieces.size == boxes.size and every i in 0..boxes.size { boxes[i].contains(pieces[i]) }
}

// Cuts that part the winners with their bleed part them without it.
pub proof fn trimming_keeps_them_apart(pieces: [Rect], boxes: [Rect]) {
  require lie_within(pieces, boxes)
  decreases boxes.size
  claim if can_be_parted(boxes) { can_be_parted(pieces) }

  prove every line: Line {
    if line.parts(boxes)
        and can_be_parted(line.side(boxes, :before))
        and can_be_parted(line.side(boxes, :after)) {
      can_be_parted(pieces)
    }
  } by {
    sides_lie_within(pieces, boxes, line, :before)
    sides_lie_within(pieces, boxes, line, :after)
    trimming_keeps_them_apart(line.side(pieces, :before), line.side(boxes, :before))
    trimming_keeps_them_apart(line.side(pieces, :after), line.side(boxes, :after))
    prove line.parts(pieces)
  }
}

proof fn sides_lie_within(pieces: [Rect], boxes: [Rect], line: Line, half: Half) {
  require lie_within(pieces, boxes) and line.is_clear_of(boxes)
  decreases boxes.size
  claim lie_within(line.side(pieces, half), line.side(boxes, half))

  if boxes.size > 0 {
    spec last = boxes.size - 1
    sides_lie_within(pieces[..last], boxes[..last], line, half)
    prove line.leaves(pieces[last], half) == line.leaves(boxes[last], half)
  }
}
