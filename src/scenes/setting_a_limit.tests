// An operator sets, changes and clears a job's size limit.
import calls { Seen }
import test_tabs { css }
import server/scenarios { becomes_true }
import ../account { joined, signed_in }
import ../fixtures {
  card, correcting_limit, entering_limited_job, limit, limited_job, refusal, with_limited_job,
}
import ../jobs
import ../main { play }
import ../press { Stakes }
import ./helpers { says }

with scenarios, test_tabs

test "a job's ticket shows its limit with the shorter side first, for as long as it has one" {
  play(() => {
    (operator, tab) = (with_limited_job(limit(180, 105)), joined("ann").open_tab("/jobs/1"))
    expect tab.texts(css(".ticket dt"))[5..] == ["Bleed", "Size limit"]
    expect tab.texts(css(".ticket dd"))[5..] == ["3 mm", "105 × 180 mm"]

    _ = operator.send(correcting_limit(limit(180, 105), limit(150, 210)))
    expect becomes_true(10s, () => tab.is_visible("150 × 210 mm"))
    _ = operator.send(correcting_limit(limit(150, 210), none))
    expect becomes_true(10s, () => not says(tab, "limit"))
  })
}

test "a member can't set a limit, and nobody can once the job is drawn or called off" {
  play(() => {
    (operator, ann) = (with_limited_job(none), joined("ann"))
    (job, setting) = (limited_job(none), correcting_limit(none, limit(105, 180)))
    expect ann.send(setting) fails e and e.kind is :forbidden

    ann.send(entering_limited_job(card()))
    if each(false, true) {
      operator.send(Server.press.start_draw(1, Seen.of(job)))
      expect refusal(operator, setting).contains("it's final")
    } else {
      operator.send(Server.press.call_off(1, Seen.of(Stakes { posting: job, entry_count: 1 })))
      expect refusal(operator, setting) == "This job has been called off."
    }

    expect ann.send(Server.jobs.one(1)).posting == job
  })
}

// The page's types can't hold most of these limits, so the request is written by hand.
test "the server takes only a limit of two whole sides, from 10 to 3,000" {
  (sides, is_valid) = each(
    (`"one_side": 9, "other_side": 100`, false),
    (`"one_side": 100, "other_side": 3001`, false),
    (`"one_side": 100.5, "other_side": 200`, false),
    (`"one_side": 100`, false),
    (`"one_side": null, "other_side": 100`, false),
    (`"one_side": 10, "other_side": 10`, true),
    (`"one_side": 3000, "other_side": 3000`, true),
  )
  play(() => {
    operator = signed_in("admin")
    usual = Server.press.post(limited_job(limit(11, 12))).body
    body = usual.replace(`"one_side":11,"other_side":12`, sides)
    expect (operator.post("/_calls/press/post", body).status() == 200) == is_valid
    expect operator.send(Server.jobs.board()).size == if is_valid { 1 } else { 0 }
  })
}
