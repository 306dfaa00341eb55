import test_tabs { css }
import server/scenarios { becomes_true, wait }
import ../../share/geometry { Rect }
import ../../share/piece { Piece }
import ../../share/sheet { Grain, Layout }
import ../account { joined, signed_in }
import ../fixtures {
  black_job, card, cover_job, draw_seen_by, drawing, entering, plain_layout, poster, posting_job,
  with_one_job,
}
import ../main { play }
import ../people { invited }
import ./helpers { PlateRow, plate_rows, says, shown_rect, table_rows }

with scenarios, test_tabs

test "the operator starts the draw, and a member watches the winners land one by one" {
  set_time_limit(3m)
  play(() => {
    operator = with_one_job()
    press = operator.open_tab("/jobs/1")
    expect press.is_disabled("Start the draw")

    // Two of these fit, one above the other.
    members = ["ann", "bo", "cy"].map(name => joined(name))
    for member in members { member.send(entering(card("Half", 114, 94))) }
    watching = members[0].open_tab("/jobs/1")
    expect becomes_true(10s, () => press.is_visible("3 sealed entries"))
    press.click("Start the draw")
    expect says(press, "The plates aren't due until Mar 5, 2027")
    press.click("Draw now")

    expect becomes_true(10s, () => says(watching, "The hat is being shaken"))
    expect watching.count(css(".piece")) == 0 and says(watching, "3 slips still in the hat")
    order = draw_seen_by(operator).pulls.map(pull => pull.member)
    wait(2s)
    expect watching.count(css(".piece")) == 1
      and says(watching, "Half, by {order[0]}, lands on the sheet.")
    wait(2s)
    expect watching.count(css(".piece")) == 2 and says(watching, "1 slip still in the hat")
    wait(2s)
    expect watching.is_visible("2 of 3 pieces found room on the sheet.")
    expect watching.texts(css(".pulls small")) == order.map(name => "{name} · 114 × 94 · 1 slip")
    expect watching.texts(css(".pulls .badge")) == ["Won", "Won", "No room"]
    expect shown_rect(watching, "[data-tip='Half, by {order[0]}'] .bleed") == "120×100 at 500,20"
    expect shown_rect(watching, "[data-tip='Half, by {order[1]}'] .bleed") == "120×100 at 500,120"
    expect watching.texts(css(".tag text")) == ["1", "2"]
    expect watching.texts(css(".turn")) == ["1", "2", "3"]
    expect not press.is_visible("Start the draw")
  })
}

test "each entrant is told their own result, and a replay changes nothing" {
  set_time_limit(3m)
  play(() => {
    (operator, ann, bo) = (with_one_job(), joined("ann"), joined("bo"))
    ann.send(entering(poster()))
    bo.send(entering(poster()))
    operator.send(drawing())
    (winner, loser) = if draw_seen_by(ann).pulls[0].is_mine { (ann, bo) } else { (bo, ann) }
    expect winner.open_tab("/jobs/1").is_visible("You won 1,500 copies of Poster.")

    tab = loser.open_tab("/jobs/1")
    result = tab.texts(css(".pulls li"))
    tab.click("Watch the draw")
    expect tab.count(css(".pulls li")) == 0 and not says(tab, "no room for yours")
    tab.click("Skip to the end")
    wait(10s)
    expect tab.texts(css(".pulls li")) == result and says(tab, "no room for yours")
  })
}

test "the plate's table gives a turned winner's trimmed edges" {
  set_time_limit(3m)
  play(() => {
    (operator, ann) = (with_one_job(), joined("ann"))
    ann.send(entering(Piece { ..card("Wide", 148, 105), may_turn: true }))
    operator.send(drawing())
    tab = operator.open_tab("/jobs/1")
    expect tab.is_visible("Won, turned") and tab.is_visible("Job 1 · Drawn by Admin on Mar 1, 2027")
    expect plate_rows(tab) == [
      PlateRow {
        piece: "Wide",
        member: "ann",
        inks: "Black",
        lies: "On its side",
        number: "1",
        left: "503",
        top: "23",
        across: "105",
        down: "148",
      },
    ]
  })
}

test "the plate's table says which way a winner lies, even a square one" {
  set_time_limit(3m)
  (square, bookmark) = (card("Coaster", 95, 95), Piece { ..card("Heron", 50, 180), may_turn: true })
  wide = Rect { left: 10, top: 320, width: 200, height: 100 }
  tall = plain_layout.spare
  (piece, grain, spare, expected) = each(
    (square, Grain.down, tall, "Upright, 95 by 95"),
    (square, Grain.across, tall, "On its side, 95 by 95"),
    (bookmark, Grain.down, wide, "On its side, 180 by 50"),
    (bookmark, Grain.across, tall, "Upright, 50 by 180"),
  )
  play(() => {
    job = cover_job(layout: Layout { ..plain_layout, grain, spare })
    operator = with_one_job(job)
    operator.send(entering(piece, seen: job))
    operator.send(drawing(seen: job))
    row = plate_rows(operator.open_tab("/jobs/1"))[0]
    expect "{row.lies}, {row.across} by {row.down}" == expected
  })
}

test "the plate's table shows all of a four-color winner's inks" {
  set_time_limit(3m)
  play(() => {
    job = cover_job(inks: ["Cyan", "Magenta", "Yellow", "Black"])
    operator = with_one_job(job)
    piece = Piece { ..card(), inks: job.sheet.inks }
    operator.send(entering(piece, seen: job))
    operator.send(drawing(seen: job))
    tab = operator.open_tab("/jobs/1")
    expect not tab.overflows_horizontally(css("td", text: "Cyan, Magenta, Yellow, Black"))
  })
}

test "the hat and the list show the extra slip from an earlier loss" {
  set_time_limit(3m)
  play(() => {
    (operator, ann) = (with_one_job(), joined("ann"))
    _ = operator.send(posting_job())
    for id in [1, 2] {
      ann.send(entering(poster(), job_id: id))
      operator.send(entering(poster(), job_id: id))
      operator.send(drawing(id))
    }

    tab = ann.open_tab("/jobs/2?replay=true")
    expect says(tab, "3 slips still in the hat")
    tab.click("Skip to the end")
    expect tab.is_visible("{draw_seen_by(ann, 1).pulls[1].member} · 114 × 194 · 2 slips")
  })
}

test "a disabled member's piece is still drawn, and they're still listed" {
  set_time_limit(3m)
  play(() => {
    (operator, (ann, ann_id)) = (with_one_job(black_job), invited("Ann"))
    ann.send(entering(card(width: 85, height: 55), seen: black_job))
    operator.send(Server.people.set_disabled(ann_id, true))
    operator.send(drawing(seen: black_job))
    tab = operator.open_tab("/jobs/1")
    expect plate_rows(tab) == [
      PlateRow {
        piece: "Card",
        member: "Ann",
        inks: "Black",
        lies: "Upright",
        number: "1",
        left: "423",
        top: "13",
        across: "85",
        down: "55",
      },
    ]

    tab.click("Slips")
    expect table_rows(tab) == ["Admin | 0 | 0 | 1", "Ann | 1 | 0 | 1"]
  })
}
