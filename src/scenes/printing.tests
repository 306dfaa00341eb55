// A result on paper. A scene has no page breaks and can't find a word, so see test/printing.mjs
// too.
import test_tabs { css }
import server/scenarios
import ../account { signed_in }
import ../main { play }
import ../samples
import ./helpers { PlateRow, plate_rows }

with scenarios, test_tabs

test "on upright paper, the plate's table of a sample is no wider than the page, and stays short" {
  set_time_limit(3m)
  play(() => {
    operator = signed_in("admin")
    operator.send(Server.samples.load())
    tab = operator.open_tab("/jobs/2")
    expect tab.texts(css("h1")) == ["Bread and Bylaws"]
    tab.set_printing(true)

    // These are the widths of A4 and Letter, within the default margins.
    for width in [717, 739] {
      tab.resize(width, 1_000)
      rows = plate_rows(tab)
      expect rows.map(row => row.lies) == ["On its side", "Upright", "On its side", "On its side"]
      PlateRow { number, left, top, across, down, .. } = rows[0]
      expect [number, left, top, across, down] == ["1", "18", "263", "180", "50"]
      expect tab.bounding_box(css(".positions table")).width
        <= tab.bounding_box(css(".ticket")).width

      one_line = tab.bounding_box(css("h1 + p")).height
      expect tab.bounding_boxes(css(".positions tr")).all(row => row.height < 3.0 * one_line)
    }
  })
}
