// These tests break each rule in `State.rules` on purpose. The mutations never do, so nothing else
// would notice if a rule were weakened or removed.
import ../share/geometry { Length, Offset, Rect }
import ../share/piece { Spot }
import ../share/sheet { Layout }
import ./fixtures { card, cover_job, limit, plain_layout, poster }
import ./hat { Entrant, Slips }
import ./landing { Pull }

// Returns the rule that this edit breaks, or "" if it's allowed. Only "olga" is an operator.
fn broken_rule(before: State, user_id: Str, make_edit: fn(edit State)) -> Text {
  role: Role = if user_id == "olga" { :operator } else { :member }
  var after = copy before, tx = saved_state.fake_tx(user_id, Moment.epoch(), role.rank())
  make_edit(edit after)
  saved_state.run_rules(before, after, edit tx)
  if tx.broken_rule is some(rule) { "{rule.text()}" } else { "" }
}

fn with_job() -> State {
  var db = State {}
  db.jobs.insert(1, Job { posting: cover_job() })
  db
}

test "only an operator can set someone else's name" {
  expect broken_rule(State {}, each("ann", "olga"), db => db.names.put("ann", "Ann")) == ""
  expect broken_rule(State {}, "bo", db => db.names.put("ann", "Ann")).contains("else's name")
}

// An earlier release could have saved these.
fn with_shared_names() -> State {
  var db = State {}
  for id in ["ann", "bo"] { db.names.put(id, "ann") }
  db.names.put("cy", "\u{3164}")
  db.names.put("di", "Di")
  db
}

test "a new name can be seen, and is nobody else's" {
  before = with_shared_names()
  for (id, name) in [("ann", "Ann Lee"), ("ann", "Ann"), ("cy", "Cy"), ("di", "DI"), ("ed", "Ed")] {
    expect broken_rule(before, "olga", db => db.names.put(id, name)) == ""
  }

  for (id, name) in [("ann", "d i"), ("di", "Ann"), ("ed", "Di"), ("di", "\u{AD}")] {
    expect broken_rule(before, "olga", db => db.names.put(id, name)).contains("nobody else's")
  }

  expect broken_rule(State {}, "ed", db => db.names.put("ed", "\u{3164}")).contains("can be seen")
  twins = broken_rule(State {}, "olga", db => {
    for id in ["ed", "flo"] { db.names.put(id, "Twin") }
  })

  expect twins.contains("nobody else's")
}

test "only an operator can post or change a job" {
  (id, job) = (each(1, 2), Job { posting: cover_job("Another") })
  expect broken_rule(with_job(), "olga", db => db.jobs.put(id, job)) == ""
  expect broken_rule(with_job(), "ann", db => db.jobs.put(id, job)).contains("only an operator")
}

fn rule_broken_by_spare_at(left: Offset, top: Offset) -> Text {
  layout = Layout { ..plain_layout, spare: Rect { left, top, width: 100, height: 100 } }
  broken_rule(State {}, "olga", db => db.jobs.put(1, Job { posting: cover_job(layout: layout) }))
}

test "the spare corner is on the sheet, and clear of the cover" {
  // The cover ends at (490, 310), and the sheet at (640, 450).
  expect rule_broken_by_spare_at(491, 0) == ""
  expect rule_broken_by_spare_at(0, 311) == ""
  expect rule_broken_by_spare_at(540, 350) == ""
  expect rule_broken_by_spare_at(each(50, 490), each(50, 310)).contains("clear of the cover")
  expect rule_broken_by_spare_at(541, 350).contains("on the sheet")
  expect rule_broken_by_spare_at(540, 351).contains("on the sheet")
}

fn put_entry(edit db: State, member_id: Str, piece: Piece = card(), job_id: Int = 1) {
  db.entries.put((job_id, member_id), Private(member_id, Entry { piece }))
}

fn with_anns_entry() -> State {
  var db = with_job()
  put_entry(edit db, "ann")
  db
}

test "only its owner can enter, change or withdraw a piece" {
  (before, other) = (with_anns_entry(), each("bo", "olga"))
  expect broken_rule(before, other, db => put_entry(edit db, other)) == ""
  expect broken_rule(before, "ann", db => db.entries.remove((1, "ann"))) == ""
  expect broken_rule(before, other, db => put_entry(edit db, "cy")).contains("its owner")
  expect broken_rule(before, other, db => put_entry(edit db, "ann", card("New")))
    .contains("its owner")
  expect broken_rule(before, other, db => db.entries.remove((1, "ann"))).contains("its owner")
}

test "a piece fits the spare corner, and adds no ink" {
  piece = each(card(width: 115), Piece { ..card(), inks: ["Gold"] })
  expect broken_rule(with_job(), "ann", db => put_entry(edit db, "ann", piece))
    .contains("adds no ink")
  expect broken_rule(State {}, "ann", db => put_entry(edit db, "ann")).contains("adds no ink")
}

test "a new or changed piece is within the size limit, but an earlier one may be over it" {
  limited = Job { posting: Posting { ..cover_job(), size_limit: limit(83, 54) } }
  expect broken_rule(with_anns_entry(), "olga", db => db.jobs.put(1, limited)) == ""

  var before = with_anns_entry()
  before.jobs.put(1, limited)
  member = each("ann", "bo")
  expect broken_rule(before, member, db => put_entry(edit db, member, card(height: 83))) == ""
  expect broken_rule(before, member, db => put_entry(edit db, member, card("New")))
    .contains("size limit")
}

fn with_two_entries() -> State {
  var db = with_anns_entry()
  put_entry(edit db, "bo")
  db
}

fn skipped(member_id: Str, piece: Piece = card()) -> Pull {
  Pull { entrant: Entrant { member_id, piece, slips: 1 }, spot: none }
}

fn landed(member_id: Str, left: Offset, width: Length = 60, height: Length = 90) -> Pull {
  spot = Spot { box: Rect { left, top: 20, width, height }, is_turned: width > height }
  Pull { ..skipped(member_id), spot }
}

fn put_draw(edit db: State, pulls: List<Pull>, job_id: Int = 1, number: Int = 1) {
  held = Draw { number, held_at: Moment.epoch(), operator_id: "olga", pulls }
  db.jobs.put(job_id, Job { posting: cover_job(), stage: :drawn(held) })
}

fn rule_broken_by_draw(pulls: List<Pull>) -> Text {
  broken_rule(with_two_entries(), "olga", db => put_draw(edit db, pulls))
}

fn with_drawn_job() -> State {
  var db = with_two_entries()
  put_draw(edit db, [landed("ann", 500), landed("bo", 560)])
  db
}

test "winners lie apart in the spare corner, as they were entered" {
  expect rule_broken_by_draw([landed("ann", 500), landed("bo", 560)]) == ""
  expect rule_broken_by_draw([landed("ann", 500), landed("bo", 559)]).contains("lie apart")

  outside = landed("ann", each(499, 561))
  without_bleed = landed("ann", 500, width: 54, height: 84)
  turned = landed("ann", 500, width: 90, height: 60)
  for pull in [outside, without_bleed, turned] {
    expect rule_broken_by_draw([pull, skipped("bo")]).contains("lie apart")
  }
}

test "every entry comes out of the hat exactly once" {
  impostor = each(skipped("ann"), skipped("cy"), skipped("bo", card("Swapped")))
  expect rule_broken_by_draw([landed("ann", 500)]).contains("exactly once")
  expect rule_broken_by_draw([landed("ann", 500), impostor]).contains("exactly once")
  expect rule_broken_by_draw([landed("ann", 500), skipped("bo"), impostor]).contains("exactly once")
}

// Enters each pull's piece first, so that only where they land is in question.
fn rule_broken_by_landing(pulls: List<Pull>) -> Text {
  var before = with_job()
  for pull in pulls {
    put_entry(edit before, pull.entrant.member_id, pull.entrant.piece)
  }

  broken_rule(before, "olga", db => put_draw(edit db, pulls))
}

fn placed(member_id: Str, piece: Piece, top: Offset, is_turned: Bool = false) -> Pull {
  (width, height) = piece.footprint(plain_layout, is_turned)
  Pull {
    ..skipped(member_id, piece),
    spot: Spot { box: Rect { left: 500, top, width, height }, is_turned },
  }
}

const turnable_card = Piece { ..card(), may_turn: true }

// This leaves a strip 60 mm high, where a card fits only if it's turned.
const large_winner = placed("ann", card(width: 114, height: 134), top: 20)

test "a piece is skipped only if there's no place for it" {
  expect rule_broken_by_landing([large_winner, skipped("bo")]) == ""
  expect rule_broken_by_landing([large_winner, skipped("bo", turnable_card)]).contains("no place")
  expect rule_broken_by_landing([skipped("ann"), skipped("bo")]).contains("no place")

  // A winner that comes later is no excuse.
  expect rule_broken_by_landing([skipped("bo"), large_winner]).contains("no place")
}

test "a winner keeps to the grain if it can, and takes the highest place" {
  expect rule_broken_by_landing([
    large_winner,
    placed("bo", turnable_card, top: 160, is_turned: true),
  ]) == ""
  expect rule_broken_by_landing([placed("bo", turnable_card, top: 20)]) == ""
  expect rule_broken_by_landing([placed("bo", turnable_card, top: 20, is_turned: true)])
    .contains("the grain")
  expect rule_broken_by_landing([each(placed("bo", card(), top: 21), landed("bo", 501))])
    .contains("highest")
}

fn placed_at(member_id: Str, box: Rect) -> Pull {
  piece = card(width: box.width - 6, height: box.height - 6)
  Pull { ..skipped(member_id, piece), spot: Spot { box, is_turned: false } }
}

// Three blades of a pinwheel. There's a gap for the fourth at (540, 100).
const pinwheel: List<Pull> = [
  placed_at("ann", Rect { left: 500, top: 20, width: 80, height: 40 }),
  placed_at("bo", Rect { left: 580, top: 20, width: 40, height: 80 }),
  placed_at("cy", Rect { left: 500, top: 60, width: 40, height: 80 }),
]

test "winners can be parted, and a gap where they couldn't be is no place" {
  in_the_gap = Rect { left: 540, top: 100, width: 80, height: 40 }
  expect rule_broken_by_landing(pinwheel + [placed_at("di", in_the_gap)]).contains("be parted")
  below = Rect { ..in_the_gap, left: 500, top: 140 }
  expect rule_broken_by_landing(pinwheel + [placed_at("di", below)]) == ""
  expect rule_broken_by_landing(pinwheel + [skipped("di", card(width: 74, height: 34))])
    .contains("no place")
}

test "a piece is marked as having no clean cut just if it's skipped though it had a gap" {
  (fitting, too_large) = (skipped("di", card(width: 74, height: 104)), skipped("di", poster()))
  expect rule_broken_by_landing(pinwheel + [Pull { ..fitting, no_clean_cut: true }]) == ""
  expect rule_broken_by_landing(pinwheel + [too_large]) == ""
  for pull in [fitting, Pull { ..too_large, no_clean_cut: true }] {
    expect rule_broken_by_landing(pinwheel + [pull]).contains("no clean cut")
  }

  expect rule_broken_by_landing([Pull { ..pinwheel[0], no_clean_cut: true }])
    .contains("no clean cut")
}

test "a draw is final, and no job is removed or reopened" {
  before = with_drawn_job()
  rerun: List<Pull> = [landed("bo", 500), landed("ann", 560)]
  expect broken_rule(before, "olga", db => put_draw(edit db, rerun)).contains("is final")
  expect broken_rule(before, "olga", db => db.jobs.remove(1)).contains("is final")

  job = Job { posting: cover_job(), stage: each(:open, :called_off) }
  expect broken_rule(before, "olga", db => db.jobs.put(1, job)).contains("is final")
}

test "entries are frozen once a job is drawn or called off" {
  expect broken_rule(with_drawn_job(), "cy", db => put_entry(edit db, "cy")).contains("frozen")
  expect broken_rule(with_drawn_job(), "bo", db => db.entries.remove((1, "bo"))).contains("frozen")
}

test "a job that's called off is as final as one that's drawn" {
  var before = with_anns_entry()
  before.jobs.put(1, Job { posting: cover_job(), stage: :called_off })
  expect broken_rule(before, "olga", db => put_draw(edit db, [landed("ann", 500)]))
    .contains("is final")
  expect broken_rule(before, "olga", db => db.jobs.put(1, Job { posting: cover_job() }))
    .contains("is final")
  expect broken_rule(before, "bo", db => put_entry(edit db, "bo")).contains("frozen")
  expect broken_rule(before, "ann", db => db.entries.remove((1, "ann"))).contains("frozen")
}

test "an entry is sealed for the member whose key it's under" {
  sealed_for_bo = Private("bo", Entry { piece: card() })
  expect broken_rule(with_job(), "ann", db => db.entries.put((1, "ann"), sealed_for_bo))
    .contains("its owner")
}

test "a sheet doesn't change while anyone is entered" {
  job = Job { posting: cover_job(layout: Layout { ..plain_layout, bleed: 5 }) }
  expect broken_rule(with_job(), "olga", db => db.jobs.put(1, job)) == ""
  expect broken_rule(with_anns_entry(), "olga", db => db.jobs.put(1, job))
    .contains("doesn't change")
}

test "a run isn't shortened while anyone is entered" {
  (shorter, longer) =
    (Job { posting: cover_job(run_length: 1_499) }, Job { posting: cover_job(run_length: 1_501) })
  expect broken_rule(with_job(), "olga", db => db.jobs.put(1, shorter)) == ""
  expect broken_rule(with_anns_entry(), "olga", db => db.jobs.put(1, longer)) == ""
  expect broken_rule(with_anns_entry(), "olga", db => db.jobs.put(1, shorter)).contains("shortened")

  shortened_by_the_draw = broken_rule(with_anns_entry(), "olga", db => {
    put_draw(edit db, [landed("ann", 500)])
    _ = db.jobs.update(1, job => { job.posting.run_length = 1 })
  })

  expect shortened_by_the_draw.contains("shortened")
}

fn put_job_with_entry(edit db: State, member_id: Str) {
  db.jobs.put(1, Job { posting: cover_job() })
  put_entry(edit db, member_id)
}

test "an operator enters pieces only for sample members, and only in an empty app" {
  expect broken_rule(State {}, "olga", db => put_job_with_entry(edit db, "sample:ada")) == ""
  expect broken_rule(State {}, "olga", db => put_job_with_entry(edit db, "ann"))
    .contains("its owner")
  expect broken_rule(with_job(), "olga", db => put_entry(edit db, "sample:ada"))
    .contains("its owner")
}

// Ann and Bo have entered jobs 1 to 4, and only one of their pieces fits on a sheet.
fn with_rivals() -> State {
  var db = State {}
  for job_id in 1..=4 {
    db.jobs.insert(job_id, Job { posting: cover_job() })
    for member_id in ["ann", "bo"] { put_entry(edit db, member_id, poster(), job_id) }
  }

  db
}

fn duel(winner: (Text, Slips), loser: (Text, Slips)) -> List<Pull> {
  var pulls: List<Pull> = [placed(winner.0, poster(), top: 20), skipped(loser.0, poster())]
  (pulls[0].entrant.slips, pulls[1].entrant.slips) = (winner.1, loser.1)
  pulls
}

test "each draw takes the next number" {
  var before = with_rivals()
  first = duel(winner: ("ann", 1), loser: ("bo", 1))
  for number in [-1, 0, 2] {
    expect broken_rule(before, "olga", db => put_draw(edit db, first, 3, number))
      .contains("next number")
  }

  put_draw(edit before, first, job_id: 3, number: 1)
  second = duel(winner: ("ann", 1), loser: ("bo", 2))
  expect broken_rule(before, "olga", db => put_draw(edit db, second, 1, number: 2)) == ""
  for number in [0, 3] {
    expect broken_rule(before, "olga", db => put_draw(edit db, second, 1, number))
      .contains("next number")
  }

  expect broken_rule(before, "olga", db => put_draw(edit db, first, 1, 1)).contains("next number")
}

test "a draw has the slips that the earlier ones left" {
  // Ann loses and then wins twice. By the jobs' ids, it would seem that Bo had won last.
  var before = with_rivals()
  put_draw(edit before, duel(winner: ("bo", 1), loser: ("ann", 1)), job_id: 4, number: 1)
  put_draw(edit before, duel(winner: ("ann", 2), loser: ("bo", 1)), job_id: 2, number: 2)
  put_draw(edit before, duel(winner: ("ann", 1), loser: ("bo", 2)), job_id: 3, number: 3)

  anns: Slips = each(1, 2)
  bos: Slips = each(1, 2, 3, 4)
  broken = broken_rule(
    before,
    "olga",
    db => put_draw(edit db, duel(("ann", anns), ("bo", bos)), number: 4),
  )
  expect if (anns, bos) == (1, 3) { broken == "" } else { broken.contains("the slips") }
}
