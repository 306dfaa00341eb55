import test_tabs { css }
import server/scenarios { wait }
import ../fixtures { cards, pinwheel_pieces, strip_layout }
import ../main { play }
import ./helpers { after_a_draw, says }

with scenarios, test_tabs

const had_a_gap = "There was a gap for yours, but the guillotine couldn't have cut it out. That earned you an extra slip."
const had_no_room = "There was no room for yours, which earned you an extra slip."

test "each loser is told their own reason, and earns a slip for either" {
  set_time_limit(3m)
  play(() => {
    members = after_a_draw(pinwheel_pieces + cards([(114, 114), (54, 54)]), strip_layout(180, 180))
    for (turn, told, badge) in [(3, had_a_gap, "No clean cut"), (4, had_no_room, "No room")] {
      tab = members[turn].open_tab("/jobs/1")
      expect tab.texts(css(".pulls .badge"))
        == ["Won", "Won", "Won", "No clean cut", "No room", "Won"]
      expect tab.texts(css(".alert")) == [told] and says(tab, "114 · 1 slip")
      tab.click("On the press")
      expect tab.texts(css(".past-entries .badge")) == [badge]
      expect says(tab, "You have 2 slips for your next draw.")
    }

    tab = members[0].open_tab("/jobs/1?replay=true")
    wait(8500ms)
    expect tab.texts(css(".caller")) == ["Card, by m4, can't be cut out."]
    wait(2s)
    expect tab.texts(css(".caller")) == ["Card, by m5, no longer fits."]
    tab.click("Slips")
    expect says(tab, "If yours had only such gaps, it's marked “No clean cut”")
  })
}
