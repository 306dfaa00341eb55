// An entry undoes a correction's changes to the sheet, and the form says so.
import calls { Seen }
import test_tabs { BrowserTab, css }
import server/scenarios { TestClient, wait }
import ../../share/geometry { Rect }
import ../../share/posting { Posting }
import ../../share/sheet { Layout }
import ../account { joined, signed_in }
import ../entries
import ../fixtures { card, cover_job, plain_layout }
import ../jobs
import ../main { play }
import ../press
import ./helpers { says }

with scenarios, test_tabs

const undone = "Someone entered, so your changes to the paper, inks and measurements were undone."
const fixed = "Someone has entered, so the paper, inks and measurements are fixed"

const posted: Posting = cover_job("Salt Lanes", layout: Layout {
  ..plain_layout,
  cover: Rect { left: 10, top: 10, width: 400, height: 420 },
  spare: Rect { left: 420, top: 10, width: 200, height: 420 },
})

// Posts job 1, and returns the operator and a member.
fn with_posted_job() -> (TestClient, TestClient) {
  operator = signed_in("admin")
  expect operator.send(Server.press.post(posted)) == 1
  (operator, joined("ann"))
}

// These two wait until an open form has heard.
fn enter(member: TestClient) {
  job = member.send(Server.jobs.one(1)).posting
  member.send(Server.entries.enter(1, Seen.of(job.sheet), Seen.of(job.run_length), card()))
  wait(5s)
}

fn withdraw(member: TestClient) {
  member.send(Server.entries.withdraw(1, Seen.of(card())))
  wait(5s)
}

// Whether the message is beside Save.
fn is_told(tab: BrowserTab) -> Bool {
  is_beside_save = tab.has_text(css("form .row:has(> button.primary)"), undone)
  expect says(tab, undone) == is_beside_save
  is_beside_save
}

test "the form says that an entry undid a new width, even once the entry is withdrawn" {
  play(() => {
    (operator, ann) = with_posted_job()
    tab = operator.open_tab("/jobs/1/correct")
    tab.type("Book title", "Salt Roads")
    tab.type("Spare width", "150")
    enter(ann)
    expect tab.value("Spare width") == "200" and tab.value("Book title") == "Salt Roads"
    expect is_told(tab)
    withdraw(ann)
    expect is_told(tab) and not says(tab, fixed)

    tab.type("Spare width", "150")
    expect is_told(tab)
    tab.click("Save")
    expect tab.texts(css("h1")) == ["Salt Roads"] and tab.is_visible("150 × 420 mm")
    tab.click("Correct")
    expect not is_told(tab)
  })
}

test "an entry that undoes nothing brings only the notice that the sheet is fixed" {
  play(() => {
    (operator, ann) = with_posted_job()
    tab = operator.open_tab("/jobs/1/correct")
    tab.type("Book title", "Salt Roads")
    enter(ann)
    expect says(tab, fixed) and not is_told(tab)
  })
}

test "the form says so when a half-filled correction comes back without its new width" {
  play(() => {
    (operator, ann) = with_posted_job()
    closed = operator.open_tab("/jobs/1/correct")
    closed.type("Spare width", "150")
    closed.close()
    enter(ann)
    tab = operator.open_tab("/jobs/1/correct")
    expect tab.value("Spare width") == "200" and is_told(tab)
  })
}
