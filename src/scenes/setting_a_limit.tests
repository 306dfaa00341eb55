// An operator sets, changes and clears a job's size limit.
import test_tabs { BrowserTab, css }
import server/scenarios { becomes_true, wait }
import ../../share/piece { SizeLimit }
import ../../share/posting { Posting }
import ../account { joined, signed_in }
import ../fixtures {
  calling_off, card, correcting_limit, cover_job, drawing, entering, limit, limited_job,
  posting_job, refusal, strip_job, with_one_job,
}
import ../jobs
import ../main { play }
import ./helpers { add_ink, fill_in_cover_job, says }

with scenarios, test_tabs

test "a job's ticket shows its limit with the shorter side first, for as long as it has one" {
  play(() => {
    (operator, tab) =
      (with_one_job(limited_job(limit(180, 105))), joined("ann").open_tab("/jobs/1"))
    expect tab.texts(css(".ticket dt"))[5..] == ["Bleed", "Size limit"]
    expect tab.texts(css(".ticket dd"))[5..] == ["3 mm", "105 × 180 mm"]

    _ = operator.send(correcting_limit(limit(180, 105), limit(150, 210)))
    expect becomes_true(10s, () => tab.is_visible("150 × 210 mm"))
    _ = operator.send(correcting_limit(limit(150, 210), none))
    expect becomes_true(10s, () => not says(tab, "limit"))
  })
}

test "a member can't set a limit, and nobody can once the job is drawn or called off" {
  play(() => {
    (operator, ann) = (with_one_job(strip_job), joined("ann"))
    setting = correcting_limit(none, limit(105, 180))
    expect ann.send(setting) fails e and e.kind is :forbidden

    ann.send(entering(card(), seen: strip_job))
    if each(false, true) {
      operator.send(drawing(seen: strip_job))
      expect refusal(operator, setting).contains("it's final")
    } else {
      operator.send(calling_off(entry_count: 1, seen: strip_job))
      expect refusal(operator, setting) == "This job has been called off."
    }

    expect ann.send(Server.jobs.one(1)).posting == strip_job
  })
}

// The page's types can't hold most of these limits, so the request is written by hand.
test "the server takes only a limit of two whole sides, from 10 to 3,000" {
  (sides, is_valid) = each(
    (`"one_side": 9, "other_side": 100`, false),
    (`"one_side": 100, "other_side": 3001`, false),
    (`"one_side": 100.5, "other_side": 200`, false),
    (`"one_side": 100`, false),
    (`"one_side": null, "other_side": 100`, false),
    (`"one_side": 10, "other_side": 10`, true),
    (`"one_side": 3000, "other_side": 3000`, true),
  )
  play(() => {
    operator = signed_in("admin")
    usual = posting_job(limited_job(limit(11, 12))).body
    body = usual.replace(`"one_side":11,"other_side":12`, sides)
    expect (operator.post("/_calls/press/post", body).status() == 200) == is_valid
    expect operator.send(Server.jobs.board()).size == if is_valid { 1 } else { 0 }
  })
}

fn type_limit(tab: BrowserTab, one_side: Str, other_side: Str) {
  tab.type("One side (mm)", one_side)
  tab.type("Other side (mm)", other_side)
}

fn typed_limit(tab: BrowserTab) -> List<Text> {
  ["One side (mm)", "Other side (mm)"].map(field => tab.value(field))
}

const bad_limits: List<(Text, Text)> = [
  ("9", "100"), ("100", "3001"), ("100", "3,001"), ("100.5", "200"), ("100", ""), ("", "100"),
]

test "a job is posted only with a whole limit or none, and the next form starts with none" {
  (one_side, other_side, wanted) =
    each(("180", "105", some(limit(180, 105))), ("10", "10", some(limit(10, 10))), ("", " ", none))
  play(() => {
    operator = signed_in("admin")
    tab = operator.open_tab("/post")
    fill_in_cover_job(tab)
    for ink in ["Black", "Warm Red"] { add_ink(tab, ink) }
    for (one, other) in bad_limits {
      type_limit(tab, one, other)
      tab.click("Post it")
      expect tab.count(css("[aria-invalid=true]")) == 1
      expect operator.send(Server.jobs.board()).is_empty()
    }

    type_limit(tab, one_side, other_side)
    tab.click("Post it")
    expect operator.send(Server.jobs.one(1)).posting
      == Posting { ..cover_job(), size_limit: wanted }
    tab.visit("/post")
    expect typed_limit(tab) == ["", ""]
  })
}

test "a correction with a bad limit saves nothing" {
  play(() => {
    operator = with_one_job(limited_job(limit(180, 105)))
    tab = operator.open_tab("/jobs/1/correct")
    tab.type("Book title", "Salt Lanes")
    for (one, other) in bad_limits {
      type_limit(tab, one, other)
      tab.click("Save")
      expect tab.count(css("[aria-invalid=true]")) == 1
      expect operator.send(Server.jobs.one(1)).posting == limited_job(limit(180, 105))
    }
  })
}

test "Correct sets, changes and clears a limit, though someone has entered" {
  play(() => {
    (operator, ann) = (with_one_job(strip_job), joined("ann"))
    ann.send(entering(card(), seen: strip_job))
    tab = operator.open_tab("/jobs/1")
    var was: List<Text> = ["", ""]
    for (one_side, other_side, wanted) in [
      ("180", "105", some(limit(180, 105))),
      ("3000", "3000", some(limit(3_000, 3_000))),
      ("", "", none),
    ] {
      tab.click("Correct")
      expect typed_limit(tab) == was
      type_limit(tab, one_side, other_side)
      tab.click("Save")
      expect ann.send(Server.jobs.one(1)).posting == limited_job(wanted)
      was = [one_side, other_side]
    }
  })
}

test "what's saved is the limit that the fields show, after emptying them or a reload" {
  (one_side, other_side, wanted) =
    each(("", "", none), ("180", "105", some(limit(180, 105))), ("60", "90", some(limit(60, 90))))
  play(() => {
    operator = with_one_job(limited_job(each(none, some(limit(180, 105)))))
    tab = operator.open_tab("/jobs/1/correct")
    type_limit(tab, "1", "2")
    type_limit(tab, "", "")
    type_limit(tab, one_side, other_side)
    if each(false, true) { tab.reload() }
    expect typed_limit(tab) == [one_side, other_side]
    tab.click("Save")
    expect tab.address() == "/jobs/1"
    expect operator.send(Server.jobs.one(1)).posting == limited_job(wanted)
  })
}

test "an open correction follows a limit that another operator sets or clears" {
  (was, now, shown) = each<(SizeLimit?, SizeLimit?, List<Text>)>(
    (none, limit(60, 90), ["60", "90"]),
    (limit(60, 90), none, ["", ""]),
  )
  play(() => {
    operator = with_one_job(limited_job(was))
    tab = operator.open_tab("/jobs/1/correct")
    tab.type("Book title", "Salt Lanes")
    _ = operator.send(correcting_limit(was, now))
    wait(5s)
    expect typed_limit(tab) == shown
    tab.click("Save")
    expect says(tab, "changed")
    tab.click("Save")
    expect operator.send(Server.jobs.one(1)).posting
      == Posting { ..limited_job(now), title: "Salt Lanes" }
  })
}

test "if one operator clears a limit as another changes it, the later one chooses" {
  (one_side, other_side, mine, theirs) = each<(Text, Text, SizeLimit?, SizeLimit?)>(
    ("170", "105", limit(170, 105), none),
    ("", "", none, limit(60, 90)),
  )
  (choice, wanted) = each(("Keep mine", mine), ("Use theirs", theirs))
  play(() => {
    operator = with_one_job(limited_job(limit(180, 105)))
    tab = operator.open_tab("/jobs/1/correct")
    type_limit(tab, one_side, other_side)
    _ = operator.send(correcting_limit(limit(180, 105), theirs))
    tab.click("Save")
    tab.click(choice)
    expect (typed_limit(tab) == ["", ""]) == (wanted is none)
    tab.click("Save")
    expect tab.address() == "/jobs/1"
    expect operator.send(Server.jobs.one(1)).posting == limited_job(wanted)
  })
}

test "a side that's refused is brought clear of the top bar" {
  set_time_limit(3m)
  play(() => {
    tab = with_one_job(strip_job).open_tab("/jobs/1/correct")
    tab.resize(1280, 800)
    type_limit(tab, "", "100")
    tab.click("Save")
    expect not tab.bounding_box("One side (mm)").overlaps(tab.bounding_box(css(".shell > header")))
  })
}
