import test_tabs { css }
import server/scenarios { anonymous, wait }
import ../share/geometry { Rect }
import ./account { joined, signed_in }
import ./fixtures {
  calling_off, card, correcting, cover_job, drawing, entering, plain_layout, posting_job, refusal,
  with_one_job,
}
import ./jobs
import ./main { play }

with scenarios

test "members see the posted jobs, with the soonest plates first" with test_tabs {
  play(() => {
    operator = signed_in("admin")
    expect operator.send(posting_job(cover_job("Later", "2027-03-09"))) == 1
    expect operator.send(posting_job(cover_job("Sooner", "2027-03-02"))) == 2
    expect joined("ann").open_tab("/").texts(css(".job-card h2")) == ["Sooner", "Later"]
    expect anonymous().send(Server.jobs.board()) fails e and e.kind is :signed_out
  })
}

test "a member can't post a job" {
  play(() => {
    expect joined("ann").send(posting_job()) fails e and e.kind is :forbidden
  })
}

test "a job is refused if its date has passed, or its spare corner touches the cover" {
  play(() => {
    operator = signed_in("admin")
    late = cover_job(plates_on: "2027-02-27")
    expect refusal(operator, posting_job(late)) == "That plate date has already passed."

    layout = Layout { ..plain_layout, spare: Rect { ..plain_layout.spare, left: 490 } }
    expect refusal(operator, posting_job(cover_job(layout: layout))).contains("touches the cover")
    expect operator.send(Server.jobs.board()).is_empty()
  })
}

test "a sheet can be corrected until someone enters, and a title until the draw" {
  play(() => {
    (operator, ann) = (with_one_job(), joined("ann"))
    (first, renamed) = (cover_job(), cover_job("Salt Roads, 2nd edition"))
    wider_bleed = cover_job(layout: Layout { ..plain_layout, bleed: 5 })
    _ = operator.send(correcting(first, wider_bleed))
    expect refusal(ann, entering(card())).contains("changed since you saw it")

    _ = operator.send(correcting(wider_bleed, first))
    ann.send(entering(card()))
    expect refusal(operator, correcting(first, wider_bleed)).starts_with("Someone has entered")

    _ = operator.send(correcting(first, renamed))
    expect refusal(operator, drawing()).contains("changed since you saw it")
    operator.send(drawing(seen: renamed))
    expect refusal(operator, correcting(renamed, first)).contains("final")
    expect refusal(operator, calling_off(entry_count: 1)).contains("final")
  })
}

test "a job that's called off takes no entries, and has no draw" {
  play(() => {
    (operator, ann, bo) = (with_one_job(), joined("ann"), joined("bo"))
    ann.send(entering(card()))
    operator.send(calling_off(entry_count: 1))
    expect refusal(bo, entering(card())) == "This job has been called off."
    expect refusal(operator, drawing()) == "This job has been called off."
    expect bo.send(Server.jobs.board()).is_empty()
  })
}

test "a member can't correct a job, or call it off" {
  play(() => {
    (_, ann) = (with_one_job(), joined("ann"))
    expect ann.send(correcting(cover_job(), cover_job("Mine"))) fails e and e.kind is :forbidden
    expect ann.send(calling_off()) fails e and e.kind is :forbidden
  })
}

test "a job whose plates are late can still be entered, corrected and drawn" {
  play(() => {
    (operator, ann) = (with_one_job(), joined("ann"))
    wait(24h * 6)
    ann.send(entering(card()))
    _ = operator.send(correcting(cover_job(), cover_job("Late")))
    operator.send(drawing(seen: cover_job("Late")))
  })
}

test "a spare corner has to have room for the smallest piece" {
  play(() => {
    operator = signed_in("admin")
    var layout = plain_layout
    layout.spare.height = 15
    expect refusal(operator, posting_job(cover_job(layout: layout))).contains("too small")
    layout.spare.height = 16
    expect operator.send(posting_job(cover_job(layout: layout))) == 1
  })
}
