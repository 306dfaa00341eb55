import test_tabs { BoundingBox, BrowserTab, css }
import server/scenarios { wait }
import ../../share/geometry { Rect }
import ../../share/piece { Piece }
import ../../share/sheet { Layout }
import ../account { signed_in }
import ../fixtures { cards, pinwheel_pieces, strip_layout }
import ../main { play }
import ./helpers { after_a_draw, listed_cuts, says, shown_rect }

with scenarios, test_tabs

const three_pieces: List<Piece> = cards([(105, 148), (70, 100), (50, 180)])

// Describes the picked part, and the line across it.
fn marked(tab: BrowserTab) -> Text {
  ends = ["x1", "y1", "x2", "y2"].map(name => tab.attribute(css(".knife"), name) else "?")
  "{shown_rect(tab, ".part")}, cut from {ends[0]},{ends[1]} to {ends[2]},{ends[3]}"
}

test "once the draw has played, a member and the operator see the same cuts" {
  set_time_limit(3m)
  play(() => {
    for person in [after_a_draw(three_pieces)[0], signed_in("admin")] {
      tab = person.open_tab("/jobs/1?replay=true")
      wait(5s)
      expect not says(tab, "For the guillotine") and not says(tab, "For the plate")
      wait(2s)
      expect says(tab, "For the guillotine") and says(tab, "For the plate")
      expect tab.texts(css(".cuts thead th")) == [
        "Cut",
        "Take",
        "Size",
        "Direction",
        "From left or top",
        "From right or bottom",
        "Finishes",
      ]
      expect tab.count(css(".cuts thead button, .cuts select")) == 0
      expect listed_cuts(tab) == [
        "1 | The sheet | 640 × 450 | Down | 428 | 212 | ",
        "2 | Right of cut 1 | 212 × 450 | Down | 105 | 107 | ",
        "3 | Left of cut 2 | 105 × 450 | Across | 18 | 432 | ",
        "4 | Below cut 3 | 105 × 432 | Across | 148 | 284 | 1",
        "5 | Right of cut 2 | 107 × 450 | Down | 6 | 101 | ",
        "6 | Right of cut 5 | 101 × 450 | Down | 70 | 31 | ",
        "7 | Left of cut 6 | 70 × 450 | Across | 18 | 432 | ",
        "8 | Below cut 7 | 70 × 432 | Across | 100 | 332 | 2",
        "9 | Below cut 8 | 70 × 332 | Down | 50 | 20 | ",
        "10 | Left of cut 9 | 50 × 332 | Across | 6 | 326 | ",
        "11 | Below cut 10 | 50 × 326 | Across | 180 | 146 | 3",
      ]
    }
  })
}

// Whether it's wholly in the window, and clear of the bars at its top and bottom.
fn is_in_view(tab: BrowserTab, box: BoundingBox, window_height: Int) -> Bool {
  bars = tab.bounding_boxes(css(".shell > header, .shell > header nav"))
  0.0 <= box.y
    and box.y + box.height <= F64(window_height)
    and not bars.any(bar => bar.overlaps(box))
}

test "picking a row, by pointer or keyboard, shows its part and its cut without scrolling" {
  set_time_limit(5m)
  play(() => {
    tab = after_a_draw(three_pieces)[0].open_tab("/jobs/1")
    for (width, height) in [(390, 700), (844, 390), (820, 1100), (1280, 400)] {
      tab.resize(width, height)
      tab.reload()
      expect tab.count(css(".part, .knife")) == 0
      tab.click("Show cut 1")
      expect is_in_view(tab, tab.bounding_box(css(".cutting svg")), height)

      // A press anywhere on a row picks it, and leaves it where it was.
      tab.hover("Show cut 8")
      row = css(".cuts tr", showing: "Below cut 7")
      tab.point_at(row, 200.0, 20.0)
      was_at = tab.bounding_box(row).y
      tab.pointer_down()
      tab.pointer_up()
      expect marked(tab) == "70×432 at 539,18, cut from 539,118 to 609,118"
      expect tab.bounding_box(row).y == was_at

      tab.press("tab")
      expect marked(tab) == "70×332 at 539,118, cut from 589,118 to 589,450"
      for key in ["tab", "tab"] + List.filled(9, Text("shift+tab")) {
        tab.press(key)
        (sheet, picked) =
          (tab.bounding_box(css(".cutting svg")), tab.bounding_box(css(".cuts [aria-current]")))
        expect is_in_view(tab, sheet, height) and is_in_view(tab, picked, height)
        expect not picked.overlaps(tab.bounding_box(css(".cutting figure")))
      }

      expect tab.texts(css(".cutting figcaption")) == ["Cut 2 · Right of cut 1 · Down"]
    }
  })
}

test "a winner is finished under the number of its turn, though others were skipped" {
  set_time_limit(3m)
  play(() => {
    pieces = pinwheel_pieces + cards([(114, 114), (54, 54)])
    tab = after_a_draw(pieces, strip_layout(180, 180))[0].open_tab("/jobs/1")
    finished = tab.texts(css(".cuts tbody tr > :nth-child(7)"))
    expect finished.size == 14
    expect finished.filter(cell => not cell.is_empty()).sorted() == ["1", "2", "3", "6"]
    expect tab.texts(css(".outline text")) == ["1", "2", "3", "6"]
  })
}

test "with no bleed, and the cover on the right, one cut finishes two winners" {
  set_time_limit(3m)
  layout = Layout {
    width: 300,
    height: 100,
    grain: :down,
    bleed: 0,
    cover: Rect { left: 110, top: 0, width: 190, height: 100 },
    spare: Rect { left: 0, top: 0, width: 100, height: 100 },
  }

  play(() => {
    expect listed_cuts(after_a_draw(cards([(50, 100), (50, 100)]), layout)[0].open_tab("/jobs/1"))
      == [
        "1 | The sheet | 300 × 100 | Down | 100 | 200 | ",
        "2 | Left of cut 1 | 100 × 100 | Down | 50 | 50 | 1, 2",
      ]
  })
}

test "the first cut is across only if no down cut would free the cover" {
  set_time_limit(3m)
  strip_below = Layout {
    width: 520,
    height: 400,
    grain: :across,
    bleed: 3,
    cover: Rect { left: 30, top: 15, width: 470, height: 235 },
    spare: Rect { left: 15, top: 260, width: 490, height: 125 },
  }

  play(() => {
    expect listed_cuts(after_a_draw(cards([(85, 55)]), strip_below)[0].open_tab("/jobs/1")) == [
      "1 | The sheet | 520 × 400 | Across | 263 | 137 | ",
      "2 | Below cut 1 | 520 × 137 | Down | 18 | 502 | ",
      "3 | Right of cut 2 | 502 × 137 | Down | 55 | 447 | ",
      "4 | Left of cut 3 | 55 × 137 | Across | 85 | 52 | 1",
    ]
  })

  diagonal = Layout {
    ..strip_layout(),
    cover: Rect { left: 15, top: 15, width: 400, height: 200 },
    spare: Rect { left: 425, top: 260, width: 200, height: 150 },
  }

  play(() => {
    expect listed_cuts(after_a_draw(cards([(85, 55)]), diagonal)[0].open_tab("/jobs/1"))[0]
      == "1 | The sheet | 640 × 450 | Down | 428 | 212 | "
  })
}
