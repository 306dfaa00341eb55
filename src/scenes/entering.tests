import test_tabs { css }
import server/scenarios { becomes_true, wait }
import ../account { joined, sign_in_by_form }
import ../fixtures { card, correcting, cover_job, with_one_job }
import ../jobs
import ../main { play }
import ./helpers { fill_in_card, says, shown_rect }

with scenarios, test_tabs

test "a job's ticket and drawing show what was posted" {
  play(() => {
    (_, tab) = (with_one_job(), joined("ann").open_tab("/"))
    tab.click("Salt Roads")
    facts = tab.texts(css(".ticket dd"))
    expect facts[0] == "Munken 300 gsm" and tab.texts(css(".ticket .ink")) == ["Black", "Warm Red"]
    expect facts[2..] == ["1,500 sheets", "640 × 450 mm, grain down", "120 × 200 mm", "3 mm"]
    expect tab.attribute(css(".sheet"), "viewBox") == "0 0 640 450"
    expect tab.attribute(css(".grain line:first-child"), "y2") == "450"
    expect shown_rect(tab, ".cover") == "480×300 at 10,10"
    expect shown_rect(tab, ".spare") == "120×200 at 500,20"

    tab.visit("/jobs/7")
    expect tab.is_visible("There's no such job.")
  })
}

test "a member enters a piece, changes it and withdraws it" {
  play(() => {
    (_, ann) = (with_one_job(), joined("ann"))
    tab = ann.open_tab("/jobs/1")
    fill_in_card(tab)
    expect shown_rect(tab, ".bleed") == "60×90 at 500,20"
      and shown_rect(tab, ".trim") == "54×84 at 503,23"
    tab.click("Put it in the hat")
    expect ann.send(Server.jobs.one(1)).my_piece == card()
    expect tab.is_visible("54 × 84 mm, with the grain only")
    expect tab.is_visible("If it wins, you get 1,500 copies.")

    tab.click("Change")
    tab.click("Bookmark")
    tab.click("It may be turned against the grain")
    tab.click("Save")
    expect tab.is_visible("50 × 180 mm, may be turned against the grain")

    tab.click("Withdraw")
    tab.click("Withdraw it")
    expect tab.is_visible("Enter a piece") and ann.send(Server.jobs.one(1)).my_piece is none
    expect tab.value("Title of the piece") == "" and not says(tab, "saved")
  })
}

test "the form says whether a piece fits as it's typed, and explains a refusal" {
  play(() => {
    (_, tab) = (with_one_job(), joined("ann").open_tab("/jobs/1"))
    expect says(tab, "up to 114 × 194 mm")
    tab.type("Title of the piece", "Greetings")
    tab.click("Postcard")
    expect tab.has_text(css(".advice"), "It fits only against the grain")
      and tab.count(css(".piece")) == 0

    tab.click("Put it in the hat")
    expect says(tab, "Choose from one to eight different inks.")
    tab.click("Black")
    tab.click("Put it in the hat")
    expect tab.has_text(css(".form-error"), "Let it be turned")
      and tab.value("Title of the piece") == "Greetings"

    tab.click("It may be turned against the grain")
    expect tab.is_visible("It fits, but only turned against the grain.")
    expect shown_rect(tab, ".trim") == "105×148 at 503,23"
    tab.type("Width (mm)", "195")
    expect tab.has_text(css(".advice"), "It's too large")
  })
}

test "a member can still enter after the ink that they ticked is taken off the job" {
  play(() => {
    (operator, ann) = (with_one_job(), joined("ann"))
    tab = ann.open_tab("/jobs/1")
    fill_in_card(tab)
    _ = operator.send(correcting(cover_job(), cover_job(inks: ["Teal"])))
    expect becomes_true(10s, () => says(tab, "Teal"))

    tab.click("Teal")
    tab.click("Put it in the hat")
    expect says(tab, "has changed since")
    tab.click("Put it in the hat")
    expect tab.texts(css(".my-entry .ink")) == ["Teal"]
  })
}

test "a piece that's half entered, or half changed, is still there after a reload" {
  play(() => {
    (_, ann) = (with_one_job(), joined("ann"))
    tab = ann.open_tab("/jobs/1")
    fill_in_card(tab)
    tab.click("Bookmark")
    tab.reload()
    tab.click("Put it in the hat")
    expect ann.send(Server.jobs.one(1)).my_piece == card(width: 50, height: 180)

    tab.click("Change")
    tab.click("Tag")
    tab.reload()
    tab.click("Change")
    expect tab.value("Width (mm)") == "45"
    tab.click("Cancel")
    tab.click("Change")
    expect tab.value("Width (mm)") == "50"
  })
}

test "a half-entered piece comes back without an ink that has since been taken off the job" {
  play(() => {
    (operator, ann) = (with_one_job(), joined("ann"))
    tab = ann.open_tab("/jobs/1")
    fill_in_card(tab)
    tab.visit("/")
    _ = operator.send(correcting(cover_job(), cover_job(inks: ["Teal"])))

    tab.visit("/jobs/1")
    tab.click("Teal")
    tab.click("Put it in the hat")
    expect tab.texts(css(".my-entry .ink")) == ["Teal"]
  })
}

test "signing out leaves no half-entered piece on the shop's computer" {
  play(() => {
    (_, tab) = (with_one_job(), joined("ann").open_tab("/jobs/1"))
    tab.type("Title of the piece", "Surprise")
    wait(5s)
    tab.click("Sign out")
    sign_in_by_form(tab, "ann", "a-password")
    tab.visit("/jobs/1")
    expect tab.value("Title of the piece") == "" and not says(tab, "Surprise")
  })
}
