// An entry undoes a correction's changes to the sheet, and the form says so.
import calls { ExportCall }
import test_tabs { BrowserTab, css }
import server/scenarios { TestClient, wait }
import ../../share/posting { Posting }
import ../account { joined, signed_in }
import ../fixtures {
  card, correcting, cover_job, entering, strip_layout, with_one_job, withdrawing,
}
import ../main { play }
import ./helpers { add_ink, says }

with scenarios, test_tabs

const undone = "Someone entered, so your changes to the paper, inks and measurements were undone."
const fixed = "Someone has entered, so the paper, inks and measurements are fixed"

const posted: Posting = cover_job("Salt Lanes", layout: strip_layout(margin: 10))

// Sends the call, and waits until an open form has heard of it.
fn send_and_wait(member: TestClient, call: ExportCall<()>) {
  member.send(call)
  wait(3s)
}

// Whether the message is beside Save.
fn is_told(tab: BrowserTab) -> Bool {
  is_beside_save = tab.has_text(css("form .row:has(> button.primary)"), undone)
  expect says(tab, undone) == is_beside_save
  is_beside_save
}

test "the form says that an entry undid a new width, even once the entry is withdrawn" {
  play(() => {
    (operator, ann) = (with_one_job(posted), joined("ann"))
    tab = operator.open_tab("/jobs/1/correct")
    tab.type("Book title", "Salt Roads")
    tab.type("Spare width", "150")
    send_and_wait(ann, entering(card(), seen: posted))
    expect tab.value("Spare width") == "200" and tab.value("Book title") == "Salt Roads"
    expect is_told(tab)
    send_and_wait(ann, withdrawing(card()))
    expect is_told(tab) and not says(tab, fixed)

    tab.type("Spare width", "150")
    expect is_told(tab)
    tab.click("Save")
    expect tab.texts(css("h1")) == ["Salt Roads"] and tab.is_visible("150 × 420 mm")
    tab.click("Correct")
    expect not is_told(tab)
  })
}

test "an entry that undoes nothing brings only the notice that the sheet is fixed" {
  play(() => {
    (operator, ann) = (with_one_job(posted), joined("ann"))
    tab = operator.open_tab("/jobs/1/correct")
    tab.type("Book title", "Salt Roads")
    send_and_wait(ann, entering(card(), seen: posted))
    expect says(tab, fixed) and not is_told(tab)
  })
}

test "the form says so when a half-filled correction comes back without its new width" {
  play(() => {
    (operator, ann) = (with_one_job(posted), joined("ann"))
    closed = operator.open_tab("/jobs/1/correct")
    closed.type("Spare width", "150")
    closed.close()
    send_and_wait(ann, entering(card(), seen: posted))
    tab = operator.open_tab("/jobs/1/correct")
    expect tab.value("Spare width") == "200" and is_told(tab)
  })
}

type Change = typing(Text, Text) | adding_ink | pressing(Text)

const changes: List<Change> = [
  :typing("Book title", "Salt Roads"),
  :typing("Run length (sheets)", "2000"),
  :typing("Plate date", "2027-03-09"),
  :typing("Note to members", "Uncoated"),
  :typing("One side (mm)", "105"),
  :typing("Paper", "Kraft"),
  :typing("Shade", "sky"),
  :adding_ink,
  :pressing("Remove: Black"),
  :typing("Sheet width", "700"),
  :typing("Sheet height", "500"),
  :typing("Grain", "across"),
  :typing("Bleed", "2"),
  :typing("Cover width", "390"),
  :typing("Cover height", "410"),
  :typing("Cover from left", "5"),
  :typing("Cover from top", "5"),
  :typing("Spare width", "200"),  // This is what it was.
  :typing("Spare width", ""),
  :typing("Spare width", "wide"),
  :typing("Spare height", "400"),
  :typing("Spare from left", "430"),
  :typing("Spare from top", "20"),
  :pressing("Use the strip beside the cover"),
]

fn make(tab: BrowserTab, change: Change) {
  match change {
    :typing(field, text) => tab.type(field, text)
    :adding_ink => add_ink(tab, "Gold")
    :pressing(button) => tab.click(button)
  }
}

// What the form has where that change was made.
fn filled_in(tab: BrowserTab, change: Change) -> List<Text> {
  match change {
    :typing(field, _) => [tab.value(field)]
    else => tab.texts(css("form .ink")) + [tab.value("Spare width")]
  }
}

type Mishap =
  | entry
  | entry_and_withdrawal
  | entry_while_closed
  | both_while_closed
  | both_and_reload

test "whatever she changed, and whenever someone enters, she's told just if she lost something" {
  set_time_limit(10m)
  (change, mishap) = (changes[each(0..changes.size)], each(Mishap.all))
  play(() => {
    (operator, ann) = (with_one_job(posted), joined("ann"))
    var tab = operator.open_tab("/jobs/1/correct")
    make(tab, change)
    if mishap is :both_and_reload { tab.type("Other side (mm)", "180") }
    typed = filled_in(tab, change)

    is_closed = mishap is :entry_while_closed | :both_while_closed
    if is_closed { tab.close() }
    send_and_wait(ann, entering(card(), seen: posted))
    if mishap is not :entry | :entry_while_closed { send_and_wait(ann, withdrawing(card())) }
    if is_closed { tab = operator.open_tab("/jobs/1/correct") }
    if mishap is :both_and_reload { tab.reload() }
    expect is_told(tab) == (filled_in(tab, change) != typed)
  })
}

test "another operator's change of sheet, just before an entry, isn't taken for hers" {
  (field, text, is_lost) = each(("Book title", "Salt Roads", false), ("Spare width", "150", true))
  play(() => {
    (operator, ann) = (with_one_job(posted), joined("ann"))
    tab = operator.open_tab("/jobs/1/correct")
    tab.type(field, text)
    var on_kraft = copy posted
    on_kraft.sheet.paper = "Kraft"
    tab.set_network(:offline)
    _ = operator.send(correcting(posted, on_kraft))
    send_and_wait(ann, entering(card(), seen: on_kraft))
    tab.set_network(:ok)
    wait(1m)
    expect tab.value("Paper") == "Kraft" and tab.value("Spare width") == "200"
    expect says(tab, fixed) and is_told(tab) == is_lost
  })
}

test "a Save that's overtaken by an entry is refused, and the form says what was undone" {
  play(() => {
    (operator, ann) = (with_one_job(posted), joined("ann"))
    tab = operator.open_tab("/jobs/1/correct")
    tab.type("Spare width", "150")
    tab.set_network(:late_request(2s))
    tab.click("Save")
    send_and_wait(ann, entering(card(), seen: posted))
    send_and_wait(ann, withdrawing(card()))
    expect tab.value("Spare width") == "200" and is_told(tab)
  })
}

test "the message ends with its correction, whether that's saved or canceled" {
  (is_closed, button) = (each(false, true), each("Save", "Cancel"))
  play(() => {
    (operator, ann) = (with_one_job(posted), joined("ann"))
    var tab = operator.open_tab("/jobs/1/correct")
    tab.type("Book title", "Salt Roads")
    tab.type("Spare width", "150")
    if is_closed { tab.close() }
    send_and_wait(ann, entering(card(), seen: posted))
    if is_closed { tab = operator.open_tab("/jobs/1/correct") }
    expect is_told(tab)

    tab.click(button)
    tab.click("Correct")
    expect not is_told(tab)
    tab.type("Note to members", "Uncoated")
    tab.reload()
    expect not is_told(tab)
  })
}

test "the message outlasts the list of what couldn't be put back" {
  play(() => {
    (operator, ann) = (with_one_job(posted), joined("ann"))
    tab = operator.open_tab("/jobs/1/correct")
    tab.type("Spare width", "150")
    tab.visit("/")
    send_and_wait(ann, entering(card(), seen: posted))
    tab.visit("/jobs/1/correct")
    tab.click("Discard")
    send_and_wait(ann, withdrawing(card()))
    expect is_told(tab)
  })
}

test "a look at the form in a second tab doesn't cost the first tab its message" {
  play(() => {
    (operator, ann) = (with_one_job(posted), joined("ann"))
    first = operator.open_tab("/jobs/1/correct")
    first.type("Spare width", "150")
    operator.open_tab("/jobs/1/correct").close()
    first.close()
    send_and_wait(ann, entering(card(), seen: posted))
    expect is_told(operator.open_tab("/jobs/1/correct"))
  })
}

// The browser enters the ink as its field is locked, which is after the entry has been heard of.
test "an ink that's still being typed is undone too, and the message is next to Save" {
  set_time_limit(3m)
  play(() => {
    (operator, ann) = (with_one_job(posted), joined("ann"))
    tab = operator.open_tab("/jobs/1/correct")
    tab.type("Inks", "Gol")
    send_and_wait(ann, entering(card(), seen: posted))
    expect tab.texts(css("form .ink")) == ["Black", "Warm Red"] and tab.value("Inks") == ""

    (save, message) = (tab.bounding_box("Save"), tab.bounding_box(css("form .alert", text: undone)))
    expect (message.y - save.y).abs() < 2.0 * save.height
  })
}
