import random

fn rect(left: Int, top: Int, width: Int, height: Int) -> Rect { Rect { left, top, width, height } }

fn sheet_with(cover: Rect, width: Int = 640, height: Int = 450) -> Layout {
  // A list doesn't go by the spare corner.
  Layout { width, height, grain: :down, bleed: 3, cover, spare: rect(0, 0, 1, 1) }
}

fn lines(layout: Layout, pieces: [Rect]) -> List<Text> {
  (list_cuts(layout, pieces) else []).map(cut => "{cut.line.direction.name} {cut.line.at}")
}

test "one cut can finish two pieces, and a part's own edges aren't cuts" {
  pieces = [rect(0, 0, 50, 100), rect(50, 0, 50, 100)]
  cuts = list_cuts(sheet_with(rect(110, 0, 190, 100), 300, 100), pieces) else []
  expect cuts == [
    Cut { source: :sheet, part: rect(0, 0, 300, 100), line: Line { direction: :down, at: 100 } },
    Cut {
      source: :half_of(1, :before),
      part: rect(0, 0, 100, 100),
      line: Line { direction: :down, at: 50 },
    },
  ]
  expect cuts[1].halves() == pieces
}

test "the first cut is along the edge nearest to the cover, and is a down cut if one will do" {
  expect lines(sheet_with(rect(30, 15, 470, 235), 520, 400), [rect(18, 263, 55, 85)])
    == ["across 263", "down 18", "down 73", "across 348"]
  expect lines(sheet_with(rect(15, 15, 400, 200)), [rect(428, 263, 85, 55)])[0] == "down 428"
  expect lines(sheet_with(rect(73, 15, 400, 200)), [rect(18, 263, 55, 85)])[0] == "down 73"
  expect lines(sheet_with(rect(72, 200, 400, 200)), [rect(18, 18, 55, 85)])[0] == "across 103"
}

test "a pinwheel has no list, and an empty sheet needs no cuts" {
  layout = sheet_with(rect(15, 15, 400, 420))
  pinwheel = [
    rect(428, 18, 114, 54), rect(548, 18, 54, 114), rect(428, 78, 54, 114), rect(488, 138, 114, 54),
  ]
  expect list_cuts(layout, pinwheel) is none
  expect list_cuts(layout, []) == some([])
}

// ## A slow model, from the rules' own words. It shares no geometry with the code.

// These are the left, top, right and bottom edges, so `axis` and `axis + 2` face each other.
fn edges(box: Rect) -> List<Int> {
  [box.left, box.top, box.left + box.width, box.top + box.height]
}

// Returns false if it gets stuck.
fn slowly_cut(edit cuts: List<Cut>, source: Source, part: Rect, cover: Rect, all: [Rect]) -> Bool {
  (outer, host) = (edges(part), edges(cover))
  on_it = all.map(edges).filter(e => [0, 1].all(i => outer[i] <= e[i] and e[i + 2] <= outer[i + 2]))
  if on_it.is_empty() or on_it == [outer] { return true }
  for axis, direction in [Direction.down, :across] {
    for at in outer[axis] + 1..outer[axis + 2] {
      if not on_it.any(e => e[axis] == at or e[axis + 2] == at) { continue }
      if on_it.any(e => e[axis] < at and at < e[axis + 2]) { continue }
      frees_cover = (host[axis + 2] <= at and on_it.all(e => at <= e[axis]))
        or (at <= host[axis] and on_it.all(e => e[axis + 2] <= at))
      if source is :sheet and not frees_cover { continue }

      cuts.push(Cut { source, part, line: Line { direction, at } })
      number = cuts.size
      for (half, moved) in [(Half.before, axis + 2), (Half.after, axis)] {
        var e = copy outer
        e[moved] = at
        rest = rect(e[0], e[1], e[2] - e[0], e[3] - e[1])
        if not slowly_cut(edit cuts, :half_of(number, half), rest, cover, all) { return false }
      }

      return true
    }
  }

  false
}

// Cuts up the paper as an operator would, going only by which part to take and where to cut it.
pub fn gives_every_piece(cuts: [Cut], layout: Layout, pieces: [Rect]) -> Bool {
  var on_table = Map<Source, List<Int>>()
  on_table[:sheet] = [0, 0, layout.width, layout.height]
  for i, cut in cuts {
    part = on_table.swap_remove(cut.source) else return false
    axis = if cut.line.direction is :down { 0 } else { 1 }
    if part != edges(cut.part) or not (part[axis] < cut.line.at < part[axis + 2]) { return false }
    for (half, moved) in [(Half.before, axis + 2), (Half.after, axis)] {
      var rest = copy part
      rest[moved] = cut.line.at
      on_table[:half_of(i + 1, half)] = rest
    }
  }

  (parts, host) = (Set.of(on_table.values()), edges(layout.cover))
  pieces.all(piece => parts.has(edges(piece)))
    and on_table.any((_, e) => [0, 1].all(i => e[i] <= host[i] and host[i + 2] <= e[i + 2]))
}

test "it lists the same cuts as the slow model, and they give every piece" (seed: u64) {
  var rng = random.new(seed), pieces = List<Rect>()
  (cover, left, top) = rng.sample(
    [
      (rect(0, 0, 5, 20), 5, 0),
      (rect(16, 3, 4, 9), 0, 0),
      (rect(3, 0, 15, 4), 0, 5),
      (rect(9, 17, 11, 3), 0, 1),
    ],
    1,
  )[0]
  for _ in 0..rng.below(40) {
    piece = rect(left + rng.below(10), top + rng.below(10), 1 + rng.below(6), 1 + rng.below(6))
    if not pieces.any(other => other.overlaps(piece)) { pieces.push(piece) }
  }

  layout = sheet_with(cover, 20, 20)
  var expected = List<Cut>()
  if slowly_cut(edit expected, :sheet, layout.whole(), cover, pieces) {
    expect list_cuts(layout, pieces) == expected and gives_every_piece(expected, layout, pieces)
  } else {
    expect list_cuts(layout, pieces) is none
  }
}
