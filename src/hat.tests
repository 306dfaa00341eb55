import ./fixtures { card }

fn entrants() -> List<Entrant> {
  [
    Entrant { member_id: "a", piece: card(), slips: 1 },
    Entrant { member_id: "b", piece: card(), slips: 3 },
    Entrant { member_id: "c", piece: card(), slips: 2 },
  ]
}

test "each slip belongs to one entrant" {
  expect [0, 1, 2, 3, 4, 5].map(slip => holder_of(slip, entrants())) == [0, 1, 1, 1, 2, 2]
}

test "every order comes up about as often as the slips say" {
  var rng = random.new(7), counts = Map<Text, Int>()
  for _ in 0..12_000 {
    order = pull_all(entrants(), edit rng).map(entrant => entrant.member_id).join("")
    counts.get_or_insert(order, 0) += 1
  }

  // For example, "bca" has a chance of 3/6 × 2/3, which is 4,000 in 12,000.
  expected = [
    ("abc", 1_200), ("acb", 800), ("bac", 2_000), ("bca", 4_000), ("cab", 1_000), ("cba", 3_000),
  ]
  for (order, count) in expected { expect ((counts.get(order) else 0) - count).abs() < 150 }
}

test "an empty hat gives nobody" {
  var rng = random.new(7)
  expect pull_all([], edit rng).is_empty()
}
