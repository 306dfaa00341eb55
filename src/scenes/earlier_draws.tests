// Draws that were held before cuts were checked.
import test_tabs { BrowserTab, css }
import server/scenarios
import ../jobs
import ../slips
import ./helpers { draw_in_order, listed_cuts, plate_rows, play_on_saved, says, with_new_password }

with scenarios, test_tabs

// The app saved this at commit 52bb82e, and the log's padding has been cut off. Jobs 1 and 2 were
// drawn in the order ann, bo, cy, di, ed. Job 3 is open, and has the four blades of a pinwheel.
const earlier_data = embed "unchecked_cuts/"

const cannot_be_parted =
  "This sheet was drawn before cuts were checked. A guillotine can't part all of its pieces."

// Gives each winner's trimmed left and top, and which way it lies.
fn plate(tab: BrowserTab) -> List<Text> {
  plate_rows(tab).map(row => "{row.left},{row.top} {row.lies}")
}

test "an earlier draw gets a list if its pieces can be parted, though its bleeds can't" {
  set_time_limit(3m)
  play_on_saved(earlier_data, () => {
    tab = with_new_password("ann").open_tab("/jobs/1")
    expect plate(tab)
      == ["428,18", "539,18", "428,172", "539,124", "534,310"].map(at => "{at} Upright")
    cuts = listed_cuts(tab)
    expect cuts.size == 19 and cuts[11].starts_with("12 | Above cut 11 |")
    expect not says(tab, cannot_be_parted)
  })
}

test "an earlier draw that can't be parted keeps its winners, and says why it has no list" {
  set_time_limit(3m)
  play_on_saved(earlier_data, () => {
    tab = with_new_password("ed").open_tab("/jobs/2")
    expect plate(tab) == ["428,18", "548,18", "428,78", "488,138"].map(at => "{at} Upright")
    expect tab.texts(css(".pulls .badge")) == ["Won", "Won", "Won", "Won", "No room"]
    expect says(tab, "For the guillotine") and says(tab, cannot_be_parted)
    expect tab.count(css(".cuts")) == 0
  })
}

test "slips are as they were, and a job that was open is drawn by the new rule" {
  set_time_limit(3m)
  play_on_saved(earlier_data, () => {
    operator = with_new_password("admin")
    expect operator.send(Server.slips.ledger()).map(row => "{row.member} {row.slips}")
      == ["ed 2", "Admin 1", "ann 1", "bo 1", "cy 1", "di 1"]
    earlier = [1, 2].map(id => operator.send(Server.jobs.one(id)))

    draw_in_order(operator, 3, ["ann", "bo", "cy", "di"])
    expect operator.open_tab("/jobs/3").texts(css(".pulls .badge"))
      == ["Won", "Won", "Won", "No clean cut"]
    expect [1, 2].map(id => operator.send(Server.jobs.one(id))) == earlier
  })
}
