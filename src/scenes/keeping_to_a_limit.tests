// A member's piece has to be within its job's size limit.
import tasks
import test_tabs { BrowserTab, css }
import server/scenarios { becomes_true, wait }
import ../../share/piece { Piece }
import ../account { joined }
import ../fixtures {
  card, cards, changing, correcting_limit, draw_seen_by, drawing, entering, limit, limited_job,
  refusal, strip_job, with_one_job, withdrawing,
}
import ../jobs
import ../main { play }
import ./helpers { fill_in_card, says }

with scenarios, test_tabs

fn over(limit: Str) -> Text {
  "It's over this job's limit of {limit} mm, either way round."
}

fn type_size(tab: BrowserTab, width: Int, height: Int) {
  tab.type("Width (mm)", "{width}")
  tab.type("Height (mm)", "{height}")
}

test "a piece is accepted just if it's within the limit, though it's sent without the form" {
  play(() => {
    (_, ann) = (with_one_job(limited_job(limit(180, 105))), joined("ann"))
    for piece in cards([(105, 180), (180, 105), (148, 105), (50, 180)]) {
      ann.send(entering(piece, seen: strip_job))
      ann.send(withdrawing(piece))
    }

    for piece in cards([(106, 106), (50, 181), (181, 50)]) {
      for may_turn in [false, true] {
        expect refusal(ann, entering(Piece { ..piece, may_turn }, seen: strip_job))
          == over("105 × 180")
      }
    }

    expect ann.send(Server.jobs.one(1)).my_piece is none
  })
}

test "a missing ink is named before the limit, and the limit before whether it fits" {
  play(() => {
    (operator, ann) = (with_one_job(limited_job(limit(180, 105))), joined("ann"))
    huge = card(width: 300, height: 500)
    expect refusal(ann, entering(huge, seen: strip_job)) == over("105 × 180")
    expect refusal(ann, entering(Piece { ..huge, inks: ["Gold"] }, seen: strip_job))
      == "This job doesn't use Gold, and no ink can be added."

    _ = operator.send(correcting_limit(limit(180, 105), limit(300, 500)))
    expect refusal(ann, entering(card(width: 200, height: 450), seen: strip_job))
      == "It's too large. With its bleed, the most that fits is 194 × 414 mm."
    wide = card(width: 200, height: 100)
    expect refusal(ann, entering(wide, seen: strip_job))
      .starts_with("It fits only against the grain.")
    ann.send(entering(Piece { ..wide, may_turn: true }, seen: strip_job))
  })
}

test "the form gives the limit before a size is typed, and says as it's typed if it's over" {
  play(() => {
    (_, tab) = (with_one_job(limited_job(limit(180, 105))), joined("ann").open_tab("/jobs/1"))
    expect tab.has_text(css(".advice"), "limit of 105 × 180 mm, either way round.")
    expect tab.has_text(css(".advice"), "fit in 194 × 414 mm")
    type_size(tab, 106, 106)
    expect tab.texts(css(".advice")) == [over("105 × 180")]
    type_size(tab, 106, 105)
    expect tab.texts(css(".advice")) == ["It fits, with the grain running along its height."]
  })
}

test "a change is judged by the limit that the job has now" {
  play(() => {
    (operator, ann) = (with_one_job(limited_job(limit(180, 105))), joined("ann"))
    ann.send(entering(card(width: 85, height: 55), seen: strip_job))
    tab = ann.open_tab("/jobs/1")
    tab.click("Change")
    type_size(tab, 190, 400)
    expect tab.texts(css(".advice")) == [over("105 × 180")]
    tab.click("Save")
    expect tab.texts(css(".form-error")) == [over("105 × 180")] and tab.value("Width (mm)") == "190"
    expect ann.send(Server.jobs.one(1)).my_piece == card(width: 85, height: 55)

    _ = operator.send(correcting_limit(limit(180, 105), limit(150, 210)))
    type_size(tab, 148, 210)
    tab.click("Save")
    expect ann.send(Server.jobs.one(1)).my_piece == card(width: 148, height: 210)
    tab.click("Change")
    type_size(tab, 190, 400)
    tab.click("Save")
    expect tab.texts(css(".form-error")) == [over("150 × 210")]

    _ = operator.send(correcting_limit(limit(150, 210), none))
    tab.click("Save")
    expect tab.is_visible("190 × 400 mm, with the grain only") and not says(tab, "limit")
  })
}

test "a limit that's set while forms are open stops only the piece that's over it" {
  set_time_limit(3m)
  play(() => {
    (operator, ann, bo, cy) = (with_one_job(strip_job), joined("ann"), joined("bo"), joined("cy"))
    ann.send(entering(card(width: 85, height: 55), seen: strip_job))
    (bos, cys) = (bo.open_tab("/jobs/1", browser: "bo"), cy.open_tab("/jobs/1", browser: "cy"))
    fill_in_card(bos)
    type_size(bos, 148, 105)
    fill_in_card(cys)
    type_size(cys, 45, 90)
    limited = operator.send(correcting_limit(none, limit(60, 90)))

    // Their screens may have heard of it by now, or not.
    wait(each(0s, 5s))
    cys.click("Put it in the hat")
    expect cy.send(Server.jobs.one(1)).my_piece == card(width: 45, height: 90)
    bos.click("Put it in the hat")
    expect bos.texts(css(".form-error")) == [over("60 × 90")]
    expect ["Title of the piece", "Width (mm)", "Height (mm)"].map(field => bos.value(field))
      == ["Card", "148", "105"]

    operator.send(drawing(seen: limited))
    expect draw_seen_by(bo).pulls
        .filter(pull => pull.fate is :won(_))
        .map(pull => pull.member)
        .sorted()
      == ["ann", "cy"]
  })
}

const large: Piece = card("Poster", 190, 400)

test "a piece that came before a limit that it's over stays in the hat, and can win" {
  set_time_limit(3m)
  play(() => {
    (operator, ann) = (with_one_job(strip_job), joined("ann"))
    ann.send(entering(large, seen: strip_job))
    limited = operator.send(correcting_limit(none, limit(105, 180)))
    tab = ann.open_tab("/jobs/1")
    expect tab.is_visible("In the hat") and tab.is_visible("190 × 400 mm, with the grain only")

    operator.send(drawing(seen: limited))
    expect becomes_true(1m, () => tab.is_visible("You won 1,500 copies of Poster."))
  })
}

test "such a piece can be brought within the limit or withdrawn, but isn't accepted again" {
  play(() => {
    (operator, ann) = (with_one_job(strip_job), joined("ann"))
    ann.send(entering(large, seen: strip_job))
    _ = operator.send(correcting_limit(none, limit(105, 180)))
    for changed in [card("Retitled", 190, 400), card("Poster", 106, 180)] {
      expect refusal(ann, changing(large, changed)) == over("105 × 180")
    }

    expect ann.send(Server.jobs.one(1)).my_piece == large
    if each(false, true) {
      expect ann.send(changing(large, card())) == card()
    } else {
      ann.send(withdrawing(large))
      expect refusal(ann, entering(large, seen: strip_job)) == over("105 × 180")
    }
  })
}

test "if a limit and two entries are sent at once, only the piece that's over it can be refused" {
  set_time_limit(3m)
  play(() => {
    (operator, ann, bo) = (with_one_job(strip_job), joined("ann"), joined("bo"))
    sent = [
      ann.new_call(entering(large, seen: strip_job)),
      operator.new_call(correcting_limit(none, limit(105, 180))),
      bo.new_call(entering(card(), seen: strip_job)),
    ]
    simulate(only: [], () => {
      replies = tasks.map_index(3, i => sent[i].send())
      expect replies[1].status() == 200 and replies[2].status() == 200
      job = ann.send(Server.jobs.one(1))
      expect job.posting == limited_job(limit(105, 180))
      expect (job.my_piece == large) == (replies[0].status() == 200)
      expect (job.my_piece is none) == replies[0].contains("over this job's limit")
    })
  })
}
