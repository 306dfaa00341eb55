// Results whose tables are much longer than the window.
import test_tabs { BrowserTab, css }
import server/scenarios { TestClient }
import ../../share/geometry { Rect }
import ../../share/piece { Piece }
import ../../share/sheet { Layout }
import ../account { joined, signed_in }
import ../fixtures { card, plain_layout }
import ../main { play }
import ./helpers { after_a_draw, listed_cuts, plate_rows }

with scenarios, test_tabs

const large_sheet = Layout {
  ..plain_layout,
  width: 1_000,
  height: 700,
  cover: Rect { left: 15, top: 15, width: 400, height: 670 },
  spare: Rect { left: 425, top: 15, width: 560, height: 670 },
}

fn alike_cards(count: Int) -> List<Piece> { List.filled(count, card(width: 85, height: 55)) }

// Presses a key, and returns the number of the cut that the drawing then shows.
fn pick_by(tab: BrowserTab, key: Str) -> Int? {
  tab.press(key)
  tab.texts(css(".cutting figcaption"))[0].words().list()[1].to_int()
}

// Presses a key until a cut is picked.
fn first_pick(tab: BrowserTab, key: Str) -> Int? {
  for _ in 0..40 {
    if pick_by(tab, key) is some(number) { return number }
  }

  none
}

test "Tab picks all 132 cuts of sixty cards in order, Shift+Tab goes back, and all are printed" {
  set_time_limit(10m)
  (width, height) = each((1280, 900), (390, 800))
  play(() => {
    _ = after_a_draw(alike_cards(60), large_sheet)
    tab = signed_in("admin").open_tab("/")
    tab.resize(width, height)
    tab.visit("/jobs/1")
    expect first_pick(tab, "tab") == 1
    for number in 2..=132 { expect pick_by(tab, "tab") == number }
    for number in reverse 1..132 { expect pick_by(tab, "shift+tab") == number }

    tab.set_printing(true)
    expect listed_cuts(tab).size == 132
  })
}

test "however long the list is, the keyboard comes in at its first cut, or back in at its last" {
  set_time_limit(10m)
  winners = each(1, 15, 45)
  play(() => {
    _ = after_a_draw(alike_cards(winners), large_sheet)
    tab = signed_in("admin").open_tab("/")
    for (width, height) in [(320, 600), (820, 1_100), (1_280, 400)] {
      tab.resize(width, height)
      tab.visit("/jobs/1")
      expect first_pick(tab, "tab") == 1

      // The count includes the headings. Shift+Tab from the top of a page goes round to its end.
      row_count = tab.attribute(css(".cuts table"), "aria-rowcount")?.to_int() else panic("none")
      tab.visit("/jobs/1")
      expect first_pick(tab, "shift+tab") == row_count - 1
    }
  })
}

test "the plate's table has every winner, in the order that it's sorted by" {
  set_time_limit(3m)
  play(() => {
    _ = after_a_draw(alike_cards(45), large_sheet)
    tab = signed_in("admin").open_tab("/jobs/1")
    numbers = List.filled_by(45, i => "{i + 1}")
    expect plate_rows(tab).map(row => row.number) == numbers
    for _ in 0..2 { tab.click(css(".positions th button", text: "No.")) }
    expect plate_rows(tab).map(row => row.number) == numbers.reversed()
  })
}
