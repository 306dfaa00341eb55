// Results whose tables are much longer than the window.
import calls { Seen }
import test_tabs { BrowserTab, css }
import server/scenarios { TestClient }
import ../../share/geometry { Rect }
import ../../share/sheet { Layout }
import ../account { joined, signed_in }
import ../entries
import ../fixtures { card, cover_job, plain_layout }
import ../main { play }
import ../press
import ./helpers { listed_cuts }

with scenarios, test_tabs

const large_sheet = Layout {
  ..plain_layout,
  width: 1_000,
  height: 700,
  cover: Rect { left: 15, top: 15, width: 400, height: 670 },
  spare: Rect { left: 425, top: 15, width: 560, height: 670 },
}

// Draws job 1, which this many members win with a card each. Returns the operator.
fn after_cards_win(count: Int) -> TestClient {
  job = cover_job(layout: large_sheet)
  expect signed_in("admin").send(Server.press.post(job)) == 1
  piece = card(width: 85, height: 55)
  for i in 0..count {
    joined("m{i}").send(Server.entries.enter(1, Seen.of(job.sheet), Seen.of(job.run_length), piece))
  }

  // Each invitation signed her in again, which has ended her first session.
  operator = signed_in("admin")
  operator.send(Server.press.start_draw(1, Seen.of(job)))
  operator
}

// Presses a key, and returns the number of the cut that the drawing then shows.
fn pick_by(tab: BrowserTab, key: Str) -> Int? {
  tab.press(key)
  tab.texts(css(".cutting figcaption"))[0].words().list()[1].to_int()
}

// Presses a key until a cut is picked.
fn first_pick(tab: BrowserTab, key: Str) -> Int? {
  for _ in 0..40 {
    if pick_by(tab, key) is some(number) { return number }
  }

  none
}

test "Tab picks all 132 cuts of sixty cards in order, Shift+Tab goes back, and all are printed" {
  set_time_limit(10m)
  (width, height) = each((1280, 900), (390, 800))
  play(() => {
    tab = after_cards_win(60).open_tab("/")
    tab.resize(width, height)
    tab.visit("/jobs/1")
    expect first_pick(tab, "tab") == 1
    for number in 2..=132 { expect pick_by(tab, "tab") == number }
    for number in reverse 1..132 { expect pick_by(tab, "shift+tab") == number }

    tab.set_printing(true)
    expect listed_cuts(tab).size == 132
  })
}

test "however long the list is, the keyboard comes in at its first cut, or back in at its last" {
  set_time_limit(10m)
  winners = each(1, 15, 45)
  play(() => {
    tab = after_cards_win(winners).open_tab("/")
    for (width, height) in [(320, 600), (820, 1_100), (1_280, 400)] {
      tab.resize(width, height)
      tab.visit("/jobs/1")
      expect first_pick(tab, "tab") == 1

      // The count includes the headings. Shift+Tab from the top of a page goes round to its end.
      row_count = tab.attribute(css(".cuts table"), "aria-rowcount")?.to_int() else panic("none")
      tab.visit("/jobs/1")
      expect first_pick(tab, "shift+tab") == row_count - 1
    }
  })
}

test "the plate's table has every winner, in the order that it's sorted by" {
  set_time_limit(3m)
  play(() => {
    tab = after_cards_win(45).open_tab("/jobs/1")
    numbers = List.filled_by(45, i => "{i + 1}")
    expect tab.texts(css(".positions td:nth-child(5)")) == numbers
    for _ in 0..2 { tab.click(css(".positions th:nth-child(5) button")) }
    expect tab.texts(css(".positions td:nth-child(5)")) == numbers.reversed()
  })
}
