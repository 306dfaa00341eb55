// Whether a guillotine could still part the winners if one more box joined them.
//
// A cut never spoils a later one, so any that crosses nothing will do. The only thing that can stop
// the guillotine is a *knot*: two or more boxes that no line parts.
import ../share/geometry { Rect }
import ../share/guillotine { Direction, Line, end, next_clear, previous_clear, start }

// The line crosses none of the boxes, and has some on each side.
spec fn parts(line: Line, boxes: [Rect]) -> Bool {
  line.is_clear_of(boxes)
    and any box in boxes { line.leaves(box, :before) }
    and any box in boxes { line.leaves(box, :after) }
}

// One cut from edge to edge, and then such cuts on each part, can leave each box alone.
pub spec fn can_be_parted(boxes: [Rect]) -> Bool {
  decreases boxes.size

  boxes.size <= 1 or any line: Line {
    parts(line, boxes)
      and can_be_parted(boxes.filter(box => line.leaves(box, :before)))
      and can_be_parted(boxes.filter(box => line.leaves(box, :after)))
  }
}

spec fn is_among(group: [Rect], winners: [Rect]) -> Bool {
  every member in group { winners.has(member) }
}

spec fn makes_knot(box: Rect, group: [Rect]) -> Bool {
  not group.is_empty() and every line: Line { not parts(line, group + [box]) }
}

// The box makes a knot with no group of the winners. One that overlaps a winner makes a knot of
// two.
pub spec fn can_join(box: Rect, winners: [Rect]) -> Bool {
  every group: List<Rect> {
    if is_among(group, winners) { not makes_knot(box, group) }
  }
}

// A box makes a knot with a group of winners if it reaches past all four of these edges. For a
// group of one, they're that winner's own. Otherwise `right` may be left of `left`, or `bottom`
// above `top`, and a box is caught only if it spans the two, which blocks every cut between them.
pub data Snag { left: Int, right: Int, top: Int, bottom: Int }

pub fn Snag.catches(self, box: Rect) -> Bool {
  box.left < @right and @left < box.right() and box.top < @bottom and @top < box.bottom()
}

// Returns what keeps this box from joining the winners, or none if it can.
pub fn find_snag(box: Rect, winners: [Rect]) -> Snag? {
  claim (result is none) == can_join(box, winners)
  claim if result is some(snag) { snag.catches(box) }
  claim every other: Rect {
    if result is some(snag) and snag.catches(other) { not can_join(other, winners) }
  }

  var group = cut_around(box, winners, :down)
  while not group.is_empty() {
    left_over = cut_around(box, cut_around(box, group, :across), :down)
    if left_over.size == group.size { return snag_of(group) }
    group = left_over
  }

  none
}

// Makes the nearest cut on each side of the box, and returns the winners that are still with it.
fn cut_around(box: Rect, group: [Rect], direction: Direction) -> List<Rect> {
  first = previous_clear(Line { direction, at: start(box, direction) }, group)
  last = next_clear(Line { direction, at: end(box, direction) }, group)
  group.filter(winner => first.leaves(winner, :after) and last.leaves(winner, :before))
}

pub fn snag_of(group: [Rect]) -> Snag {
  (right, left) = outer_cuts(group, :down)
  (bottom, top) = outer_cuts(group, :across)
  Snag { left, right, top, bottom }
}

// Returns the first clear line that has a winner before it, and the last that has one after it.
fn outer_cuts(group: [Rect], direction: Direction) -> (Int, Int) {
  first = group.map(winner => start(winner, direction)).min() else panic("the group isn't empty")
  last = group.map(winner => end(winner, direction)).max() else panic("the group isn't empty")
  (
    next_clear(Line { direction, at: first + 1 }, group).at,
    previous_clear(Line { direction, at: last - 1 }, group).at,
  )
}
