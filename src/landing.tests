import random
import tasks
import ../share/cutting { gives_every_piece, list_cuts }
import ../share/geometry { Rect }
import ../share/sheet { Bleed, Grain }
import ./fixtures { card, cards, four_pieces, pinwheel_pieces, plain_layout, strip_layout }
import ./parting { slowly_parted }
import ./promise_checks

fn land(pieces: [Piece], layout: Layout = plain_layout) -> List<Pull> {
  land_all(pieces.map(piece => Entrant { member_id: "ann", piece, slips: 1 }), layout)
}

fn places(pulls: [Pull]) -> List<Text> {
  pulls.map(pull => match pull.spot {
    some(Spot { box, .. }) => "{box.width}×{box.height} at {box.left},{box.top}"
    none => "skipped"
  })
}

test "a piece that no longer fits is skipped, and a smaller one after it still lands" {
  pulls = land([
    card(),
    card(width: 100, height: 150),
    card(),
    card(width: 114, height: 104),
    card(width: 10, height: 10),
  ])
  expect places(pulls)
    == ["60×90 at 500,20", "skipped", "60×90 at 560,20", "120×110 at 500,110", "skipped"]
}

test "a piece is turned only if it may be, and won't fit with the grain" {
  (large, willing) = (card(width: 114, height: 134), Piece { ..card(), may_turn: true })
  expect land([willing])[0].spot?.is_turned == false

  pulls = land([large, card(), willing])
  expect places(pulls) == ["120×140 at 500,20", "skipped", "90×60 at 500,160"]
  expect pulls[2].spot?.is_turned == true
}

test "where the grain runs across, a piece lies on its side without being turned" {
  pulls = land([card()], Layout { ..plain_layout, grain: :across })
  expect places(pulls) == ["90×60 at 500,20"] and pulls[0].spot?.is_turned == false
}

// Gives each winner's trimmed left and top.
fn corners(pulls: [Pull]) -> List<Text> {
  pulls.map(pull => match pull.spot {
    some(Spot { box, .. }) => "{box.left + 3},{box.top + 3}"
    none => if pull.no_clean_cut { "no clean cut" } else { "no room" }
  })
}

test "pieces that can be parted take the highest free places" {
  expect corners(land(cards([(105, 148), (70, 100), (50, 180)]), strip_layout()))
    == ["428,18", "539,18", "539,124"]
}

test "a card whose only upright gap has no clean cut is turned, or else skipped" {
  stubborn = card(width: 85, height: 55)
  pulls = land(four_pieces + [Piece { ..stubborn, may_turn: true }], strip_layout())
  expect corners(pulls) == ["428,18", "539,18", "428,172", "539,124", "539,310"]
  expect places(pulls)[4] == "61×91 at 536,307" and pulls[4].spot?.is_turned == true
  expect corners(land(four_pieces + [stubborn], strip_layout()))[4] == "no clean cut"
}

test "a pinwheel's last blade is skipped, and a later piece lands in its middle" {
  expect corners(land(pinwheel_pieces + cards([(114, 114), (54, 54)]), strip_layout(180, 180)))
    == ["428,18", "548,18", "428,78", "no clean cut", "no room", "488,78"]
}

test "a piece passes over a gap with no clean cut, and stays upright in a lower place" {
  var pieces = copy pinwheel_pieces
  pieces[3].may_turn = each(false, true)
  expect places(land(pieces, strip_layout(180, 240)))[3] == "120×60 at 425,195"
}

test "a gap counts only if the piece may lie that way" {
  upright = card(width: 54, height: 115)
  blades = cards([(115, 54), (54, 114), (54, 114)])
  expect corners(land(blades + [upright], strip_layout(181, 180)))[3] == "no room"
  expect corners(land(blades + [Piece { ..upright, may_turn: true }], strip_layout(181, 180)))[3]
    == "no clean cut"
}

type Small = Int where 10 <= it <= 30

// This inks the paper one square millimeter at a time, and shares no geometry with the code.
test "no paper is printed twice" (sizes: List<(Small, Small, Bool)>, bleed: Bleed, grain: Grain) {
  spare = Rect { left: 500, top: 20, width: 50, height: 60 }
  pieces = sizes.map(size => Piece { ..card(width: size.0, height: size.1), may_turn: size.2 })
  var is_inked = List.filled(50 * 60, false)
  for pull in land(pieces, Layout { ..plain_layout, spare, bleed, grain }) {
    (box, piece) = ((pull.spot else continue).box, pull.entrant.piece)
    expect box.width * box.height == (piece.width + 2 * bleed) * (piece.height + 2 * bleed)
    for y in box.top - 20..box.top - 20 + box.height {
      for x in box.left - 500..box.left - 500 + box.width {
        expect 0 <= x < 50 and 0 <= y < 60 and not is_inked[y * 50 + x]
        is_inked[y * 50 + x] = true
      }
    }
  }
}

fn expect_cut_out(pulls: [Pull], layout: Layout) {
  pieces = pulls.filter_map(pull => pull.spot).map(spot => spot.trimmed(layout.bleed))
  cuts = list_cuts(layout, pieces) else panic("a new draw has a list")
  expect gives_every_piece(cuts, layout, pieces) and cuts.size <= 4 * pieces.size
  expect cuts.flat_map(cut => cut.halves()).count(half => pieces.has(half)) == pieces.size
}

test "the winners can be parted, and their list cuts them out" (
  sizes: List<(Small, Small, Bool)>,
  bleed: Bleed,
  grain: Grain,
) {
  pieces = sizes.map(size => Piece { ..card(width: size.0, height: size.1), may_turn: size.2 })
  layout = Layout { ..strip_layout(80, 90), bleed, grain }
  pulls = land(pieces, layout)
  expect slowly_parted(pulls.filter_map(pull => pull.spot?.box))
  expect_cut_out(pulls, layout)
}

// The store lands the pieces again as it checks the draw, so that's timed too.
test "three hundred mixed pieces are drawn in under two seconds, and can all be cut out" {
  set_time_limit(2m)
  layout = Layout {
    ..plain_layout,
    width: 3_000,
    height: 3_000,
    cover: Rect { left: 0, top: 0, width: 1, height: 1 },
    spare: Rect { left: 2, top: 0, width: 2_998, height: 3_000 },
  }

  var rng = random.new(each(1, 2, 3))
  pieces = List.filled_by(300, _ => Piece {
    ..card(width: 10 + rng.below(191), height: 10 + rng.below(191)),
    may_turn: true,
  })

  pulls = tasks.isolated(limits: tasks.Limits { cpu: :total(2s) }, () => {
    landed = land(pieces, layout)
    expect promise_checks.are_well_placed(landed, layout)
      and promise_checks.have_fair_skips(landed, layout)
    expect promise_checks.have_best_places(landed, layout)
      and promise_checks.have_true_reasons(landed, layout)
    landed
  })

  expect pulls.all(pull => pull.spot is not none)
  expect_cut_out(pulls, layout)
}

test "three hundred pieces of odd sizes all land on a large sheet" {
  layout = Layout { ..plain_layout, spare: Rect { left: 500, top: 0, width: 900, height: 1_000 } }
  pulls =
    land(List.filled_by(300, i => card(width: 10 + i * 7 % 41, height: 10 + i * 11 % 53)), layout)
  expect pulls.all(pull => pull.spot is not none) and promise_checks.are_well_placed(pulls, layout)
}

// A request may compute for 10 seconds, and the store lands each piece again as it checks the draw.
test "a thousand narrow pieces land in half of the time that a request has" {
  set_time_limit(2m)
  layout = Layout {
    ..plain_layout,
    width: 3_000,
    height: 600,
    bleed: 0,
    spare: Rect { left: 500, top: 0, width: 2_500, height: 600 },
  }

  pieces = List.filled_by(1_000, i => Piece {
    ..card(width: 10 + i % 3, height: 10 + i * 211 % 491),
    may_turn: true,
  })

  pulls = tasks.isolated(limits: tasks.Limits { cpu: :total(5s) }, () => land(pieces, layout))
  expect pulls.count(pull => pull.spot is not none) > 500
    and promise_checks.are_well_placed(pulls, layout)
  expect_cut_out(pulls, layout)
}
