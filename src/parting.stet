// Whether a guillotine could still part the winners if one more box joined them.
//
// A cut never spoils a later one, so any that crosses nothing will do. The only thing that can stop
// the guillotine is a *knot*: two or more boxes that no line parts.
import ../share/geometry { Rect }
import ../share/guillotine {
  Direction, Half, Line, can_be_parted, end, next_clear, previous_clear, start,
}

pub spec fn is_among(group: [Rect], winners: [Rect]) -> Bool {
  every member in group { winners.has(member) }
}

// The line crosses nothing, and some of the group is on the other side of it from the box.
spec fn splits(line: Line, box: Rect, group: [Rect]) -> Bool {
  line.is_clear_of(group) and any member in group {
    (line.leaves(box, :before) and line.leaves(member, :after))
      or (line.leaves(box, :after) and line.leaves(member, :before))
  }
}

spec fn makes_knot(box: Rect, group: [Rect]) -> Bool {
  not group.is_empty() and every line: Line { not splits(line, box, group) }
}

// The box makes a knot with no group of the winners. One that overlaps a winner makes a knot of
// two.
pub spec fn can_join(box: Rect, winners: [Rect]) -> Bool {
  opaque

  every group: List<Rect> {
    if is_among(group, winners) { not makes_knot(box, group) }
  }
}

// A box makes a knot with a group of winners if it reaches past all four of these edges. For a
// group of one, they're that winner's own. Otherwise `right` may be left of `left`, or `bottom`
// above `top`, and a box is caught only if it spans the two, which blocks every cut between them.
pub data Snag { left: Int, right: Int, top: Int, bottom: Int }

pub fn Snag.catches(self, box: Rect) -> Bool {
  box.left < @right and @left < box.right() and box.top < @bottom and @top < box.bottom()
}

// Returns what keeps this box from joining the winners, or none if it can.
pub fn find_snag(box: Rect, winners: [Rect]) -> Snag? {
  claim (result is none) == can_join(box, winners)
  claim if result is some(snag) { snag.catches(box) }
  claim every other: Rect {
    if result is some(snag) and snag.catches(other) { not can_join(other, winners) }
  }

  var group = cut_around(box, winners, :down)
  while not group.is_empty() {
    invariant is_among(group, winners) and keeps_knots(box, winners, group)

    left_over = cut_around(box, cut_around(box, group, :across), :down)
    if left_over.size == group.size { return snag_of(group) }
    group = left_over
  }

  none
}

spec fn keeps_knots(box: Rect, group: [Rect], left_over: [Rect]) -> Bool {
  every knot: List<Rect> {
    if is_among(knot, group) and makes_knot(box, knot) { is_among(knot, left_over) }
  }
}

// Makes the nearest cut on each side of the box, and returns the winners that are still with it.
fn cut_around(box: Rect, group: [Rect], direction: Direction) -> List<Rect> {
  claim is_among(result, group) and result.size <= group.size and keeps_knots(box, group, result)
  claim if result.size == group.size { result == group }
  claim every line: Line {
    if line.direction == direction and splits(line, box, group) { result.size < group.size }
  }

  first = previous_clear(Line { direction, at: start(box, direction) }, group)
  last = next_clear(Line { direction, at: end(box, direction) }, group)
  group.filter(winner => first.leaves(winner, :after) and last.leaves(winner, :before))
}

pub fn snag_of(group: [Rect]) -> Snag {
  require not group.is_empty()
  claim every box: Rect { result.catches(box) == makes_knot(box, group) }

  (right, left) = outer_cuts(group, :down)
  (bottom, top) = outer_cuts(group, :across)
  Snag { left: left.at, right: right.at, top: top.at, bottom: bottom.at }
}

// Returns the first clear line that has a winner before it, and the last that has one after it.
fn outer_cuts(group: [Rect], direction: Direction) -> (Line, Line) {
  require not group.is_empty()
  claim is_outermost(result.0, group, direction, :before)
  claim is_outermost(result.1, group, direction, :after)

  first = group.map(winner => start(winner, direction)).min() else panic("the group isn't empty")
  last = group.map(winner => end(winner, direction)).max() else panic("the group isn't empty")
  (
    next_clear(Line { direction, at: first + 1 }, group),
    previous_clear(Line { direction, at: last - 1 }, group),
  )
}

spec fn cuts_off(line: Line, group: [Rect], half: Half) -> Bool {
  line.is_clear_of(group) and any member in group { line.leaves(member, half) }
}

spec fn is_outermost(line: Line, group: [Rect], direction: Direction, half: Half) -> Bool {
  line.direction == direction and cuts_off(line, group, half) and every other: Line {
    if other.direction == direction and cuts_off(other, group, half) {
      if half is :before { line.at <= other.at } else { other.at <= line.at }
    }
  }
}

// ## To make no knot is to leave the winners so that they can be parted

pub proof fn a_box_that_joins_overlaps_nothing(box: Rect, winners: [Rect], winner: Rect) {
  require can_join(box, winners) and winners.has(winner)
  claim not box.overlaps(winner)

  prove is_among([winner], winners) and not makes_knot(box, [winner])
}

pub proof fn what_joins_can_be_parted(box: Rect, winners: [Rect]) {
  require can_be_parted(winners) and can_join(box, winners)
  decreases winners.size
  claim can_be_parted(winners + [box])

  prove is_among(winners, winners) and not makes_knot(box, winners)
  prove every line: Line {
    if splits(line, box, winners) { can_be_parted(winners + [box]) }
  } by {
    spec half: Half = if line.leaves(box, :before) { :before } else { :after }
    spec other: Half = if half is :before { :after } else { :before }
    guillotine.any_cut_will_do(winners, line, half)
    guillotine.any_cut_will_do(winners, line, other)
    prove is_among(line.side(winners, half), winners)
    fewer_winners_make_no_knot(box, line.side(winners, half), winners)
    what_joins_can_be_parted(box, line.side(winners, half))
    prove line.side(winners + [box], half) == line.side(winners, half) + [box]
    prove line.side(winners + [box], other) == line.side(winners, other)
    prove line.parts(winners + [box])
  }
}

pub proof fn fewer_winners_make_no_knot(box: Rect, fewer: [Rect], winners: [Rect]) {
  require is_among(fewer, winners)
  claim if can_join(box, winners) { can_join(box, fewer) }
}

pub proof fn what_can_be_parted_joins(box: Rect, winners: [Rect]) {
  require can_be_parted(winners + [box])
  claim can_join(box, winners)

  prove every group: List<Rect> {
    if is_among(group, winners) { not makes_knot(box, group) }
  } by {
    a_knot_stays_whole(box, group, winners)
  }
}

// Every cut leaves a knot on one side, so it's never left alone.
proof fn a_knot_stays_whole(box: Rect, knot: [Rect], winners: [Rect]) {
  decreases winners.size
  claim if is_among(knot, winners) and makes_knot(box, knot) { not can_be_parted(winners + [box]) }

  spec all = winners + [box]
  prove every line: Line {
    if is_among(knot, winners) and makes_knot(box, knot) and line.parts(all) {
      not (can_be_parted(line.side(all, :before)) and can_be_parted(line.side(all, :after)))
    }
  } by {
    spec half: Half = if line.leaves(box, :before) { :before } else { :after }
    prove not line.crosses(box) and line.is_clear_of(knot) and not splits(line, box, knot)
    prove is_among(knot, line.side(winners, half))
    prove line.side(all, half) == line.side(winners, half) + [box]
    a_knot_stays_whole(box, knot, line.side(winners, half))
  }
}
