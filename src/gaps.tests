import random
import tasks

type Near = Int where 0 <= it <= 14
type Short = Int where 1 <= it <= 7

// Lists a rectangle's square millimeters.
fn paper_under(rect: Rect) -> List<(Int, Int)> {
  List.filled_by(
    rect.width * rect.height,
    i => (rect.left + i % rect.width, rect.top + i / rect.width),
  )
}

// This tries every millimeter, in reading order, and shares no geometry with the code.
fn slow_find_gap(space: Rect, winners: [Rect], width: Length, height: Length) -> Rect? {
  inked = Set.of(winners.flat_map(paper_under))
  blank = Set.of(paper_under(space).filter(square => not inked.has(square)))
  for (left, top) in paper_under(space) {
    gap = Rect { left, top, width, height }
    if paper_under(gap).all(square => blank.has(square)) { return gap }
  }

  none
}

test "it finds the same gap as trying every one" (
  boxes: List<(Near, Near, Short, Short)>,
  width: Short,
  height: Short,
) {
  space = Rect { left: 2, top: 1, width: 12, height: 11 }
  winners = boxes.map(box => Rect { left: box.0, top: box.1, width: box.2, height: box.3 })
  expect find_gap(space, winners, width, height) == slow_find_gap(space, winners, width, height)
}

test "it fills a hole of exactly the right size" {
  space = Rect { left: 0, top: 0, width: 30, height: 30 }
  pinwheel = [
    Rect { left: 0, top: 0, width: 20, height: 10 },
    Rect { left: 20, top: 0, width: 10, height: 20 },
    Rect { left: 10, top: 20, width: 20, height: 10 },
    Rect { left: 0, top: 10, width: 10, height: 20 },
  ]
  expect find_gap(space, pinwheel, 10, 10) == Rect { left: 10, top: 10, width: 10, height: 10 }
  expect find_gap(space, pinwheel, 11, 10) is none
  expect find_gap(space, pinwheel, 10, 11) is none
}

// A draw looks for a gap for every skipped piece, and all other changes wait for it. A test counts
// time in steps, so this doesn't depend on the machine.
test "it's quick to search a crowded sheet, whatever order the winners came in" (
  seed: u64,
  width: Short,
) {
  var rng = random.new(seed), winners = List<Rect>()
  for i in 0..500 {
    winners.push(Rect { left: i * 2, top: 0, width: 2, height: 1 + rng.below(900) })
  }

  rng.shuffle(edit winners)

  space = Rect { left: 0, top: 0, width: 1_000, height: 1_000 }
  limits = tasks.Limits { cpu: :total(10ms) }
  expect tasks.isolated(limits: limits, () => find_gap(space, winners, 10 + width, 10)) is not none
}
