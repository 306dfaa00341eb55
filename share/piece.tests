import ./geometry { Rect }
import ./sheet { Grain }

// After its bleed, the spare corner has room for 114 across the drawing and 194 down it.
fn objection_to(
  width: Side,
  height: Side,
  may_turn: Bool = false,
  grain: Grain = :down,
  inks: Inks = ["Black"],
  limit: SizeLimit? = none,
) -> Objection? {
  cover = Rect { left: 0, top: 0, width: 400, height: 300 }
  spare = Rect { left: 500, top: 20, width: 120, height: 200 }
  layout = Layout { width: 640, height: 450, grain, bleed: 3, cover, spare }
  sheet = Sheet { paper: "Munken", shade: :cream, inks: ["Black", "Teal"], layout }
  Piece { title: "Card", width, height, inks, may_turn }.objection(sheet, limit)
}

test "a piece has to fit with its bleed, to the millimeter" {
  expect objection_to(114, 194) is none
  expect objection_to(115, 194, may_turn: each(false, true)) == :too_large
  expect objection_to(114, 195, may_turn: each(false, true)) == :too_large
}

test "a piece that fits only against the grain needs its owner's leave" {
  expect objection_to(194, 114) == :fits_only_turned
  expect objection_to(194, 114, may_turn: true) is none
}

test "where the grain runs across the sheet, so does a piece's height" {
  expect objection_to(194, 114, grain: :across) is none
  expect objection_to(114, 194, grain: :across) == :fits_only_turned
}

test "a piece may use any of the job's inks, and no other" {
  expect objection_to(50, 50, inks: ["Teal", "Black"]) is none
  expect objection_to(50, 50, inks: ["Black", "Gold"]) == :needs_ink("Gold")
}

test "a limit is on the trimmed size, either way round, whatever the grain or the turning" {
  (one_side, other_side) = each((60, 90), (90, 60))
  limit = SizeLimit { one_side, other_side }
  (may_turn, grain) = (each(false, true), each(Grain.down, Grain.across))
  for (width, height) in [(60, 90), (90, 60)] {
    expect objection_to(width, height, may_turn: may_turn, grain: grain, limit: limit) is none
  }

  for (width, height) in [(61, 61), (10, 91), (91, 10)] {
    expect objection_to(width, height, may_turn: may_turn, grain: grain, limit: limit)
      == :over_limit(limit)
  }
}
