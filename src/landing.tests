import tasks
import ../share/sheet { Bleed, Grain }
import ./fixtures { card, plain_layout }

fn land(pieces: [Piece], layout: Layout = plain_layout) -> List<Pull> {
  land_all(pieces.map(piece => Entrant { member_id: "ann", piece, slips: 1 }), layout)
}

fn places(pulls: [Pull]) -> List<Text> {
  pulls.map(pull => match pull.spot {
    some(Spot { box, .. }) => "{box.width}×{box.height} at {box.left},{box.top}"
    none => "skipped"
  })
}

test "a piece that no longer fits is skipped, and a smaller one after it still lands" {
  pulls = land([
    card(),
    card(width: 100, height: 150),
    card(),
    card(width: 114, height: 104),
    card(width: 10, height: 10),
  ])
  expect places(pulls)
    == ["60×90 at 500,20", "skipped", "60×90 at 560,20", "120×110 at 500,110", "skipped"]
}

test "a piece is turned only if it may be, and won't fit with the grain" {
  (large, willing) = (card(width: 114, height: 134), Piece { ..card(), may_turn: true })
  expect land([willing])[0].spot?.is_turned == false

  pulls = land([large, card(), willing])
  expect places(pulls) == ["120×140 at 500,20", "skipped", "90×60 at 500,160"]
  expect pulls[2].spot?.is_turned == true
}

test "where the grain runs across, a piece lies on its side without being turned" {
  pulls = land([card()], Layout { ..plain_layout, grain: :across })
  expect places(pulls) == ["90×60 at 500,20"] and pulls[0].spot?.is_turned == false
}

type Small = Int where 10 <= it <= 30

// This inks the paper one square millimeter at a time, and shares no geometry with the code.
test "no paper is printed twice" (sizes: List<(Small, Small, Bool)>, bleed: Bleed, grain: Grain) {
  spare = Rect { left: 500, top: 20, width: 50, height: 60 }
  pieces = sizes.map(size => Piece { ..card(width: size.0, height: size.1), may_turn: size.2 })
  var is_inked = List.filled(50 * 60, false)
  for pull in land(pieces, Layout { ..plain_layout, spare, bleed, grain }) {
    (box, piece) = ((pull.spot else continue).box, pull.entrant.piece)
    expect box.width * box.height == (piece.width + 2 * bleed) * (piece.height + 2 * bleed)
    for y in box.top - 20..box.top - 20 + box.height {
      for x in box.left - 500..box.left - 500 + box.width {
        expect 0 <= x < 50 and 0 <= y < 60 and not is_inked[y * 50 + x]
        is_inked[y * 50 + x] = true
      }
    }
  }
}

test "three hundred pieces of odd sizes all land on a large sheet" {
  layout = Layout { ..plain_layout, spare: Rect { left: 500, top: 0, width: 900, height: 1_000 } }
  pulls =
    land(List.filled_by(300, i => card(width: 10 + i * 7 % 41, height: 10 + i * 11 % 53)), layout)
  expect pulls.all(pull => pull.spot is not none) and is_printable(pulls, layout)
}

// A request may compute for 10 seconds, and the store lands each piece again as it checks the draw.
test "a thousand narrow pieces land in half of the time that a request has" {
  set_time_limit(2m)
  layout = Layout {
    ..plain_layout,
    bleed: 0,
    spare: Rect { left: 500, top: 0, width: 2_500, height: 600 },
  }

  pieces = List.filled_by(1_000, i => Piece {
    ..card(width: 10 + i % 3, height: 10 + i * 211 % 491),
    may_turn: true,
  })

  pulls = tasks.isolated(limits: tasks.Limits { cpu: :total(5s) }, () => land(pieces, layout))
  expect pulls.count(pull => pull.spot is not none) > 500 and is_printable(pulls, layout)
}
