import random

// This follows the rule's own words, at every millimeter, and shares no geometry with the code.
pub fn slowly_parted(boxes: [Rect]) -> Bool {
  if boxes.size <= 1 { return true }
  for spans in [
    boxes.map(box => (box.left, box.left + box.width, box)),
    boxes.map(box => (box.top, box.top + box.height, box)),
  ] {
    for at in (spans.map(span => span.0).min() else 0)..(spans.map(span => span.1).max() else 0) {
      before = spans.filter(span => span.1 <= at).map(span => span.2)
      after = spans.filter(span => span.0 >= at).map(span => span.2)
      if before.size > 0 and after.size > 0 and before.size + after.size == boxes.size {
        return slowly_parted(before) and slowly_parted(after)
      }
    }
  }

  false
}

const three_blades: List<Rect> = [
  Rect { left: 0, top: 0, width: 20, height: 10 },
  Rect { left: 20, top: 0, width: 10, height: 20 },
  Rect { left: 0, top: 10, width: 10, height: 20 },
]

test "a pinwheel's last blade can't join, though it overlaps nothing" {
  blade = Rect { left: 10, top: 20, width: 20, height: 10 }
  expect find_snag(blade, three_blades) is not none
  for fine in [Rect { ..blade, width: 10 }, Rect { ..blade, left: 20 }, Rect { ..blade, top: 30 }] {
    expect find_snag(fine, three_blades) is none
  }

  for caught in [
    Rect { ..blade, width: 11 },
    Rect { ..blade, left: 19 },
    Rect { ..blade, top: 29 },
  ] {
    expect find_snag(caught, three_blades) is not none
  }
}

test "a box can't join a winner that it overlaps, or that's just where it is" {
  expect find_snag(three_blades[0], []) is none
  expect find_snag(three_blades[0], three_blades) is not none
  expect find_snag(Rect { left: 19, top: 9, width: 1, height: 1 }, three_blades)
    == Snag { left: 0, right: 20, top: 0, bottom: 10 }
}

test "a box can join just when trying every cut parts them all" (seed: u64) {
  var rng = random.new(seed), winners = List<Rect>(), snags = List<Snag>()
  for _ in 0..100 {
    box = Rect {
      left: rng.below(16),
      top: rng.below(16),
      width: 1 + rng.below(6),
      height: 1 + rng.below(6),
    }

    is_parted = slowly_parted(winners + [box])
    expect not (is_parted and snags.any(snag => snag.catches(box)))
    if find_snag(box, winners) is some(snag) {
      expect snag.catches(box) and not is_parted
      snags.push(snag)
    } else {
      expect is_parted
      winners.push(box)
    }
  }
}
