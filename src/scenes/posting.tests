import test_tabs { css }
import server/scenarios { becomes_true, wait }
import ../../share/reading_order { isolated }
import ../account { joined, signed_in }
import ../fixtures { black_job, card, correcting, cover_job, entering, with_one_job }
import ../jobs
import ../main { play }
import ./helpers { add_ink, fill_in_cover_job, says, shown_rect }

with scenarios, test_tabs

test "an operator posts a job, and the next form begins from its measurements" {
  play(() => {
    operator = signed_in("admin")
    tab = operator.open_tab("/")
    tab.click("Post a job")
    fill_in_cover_job(tab)
    tab.click("Post it")
    expect says(tab, "Choose from one to eight different inks.")

    for ink in ["Black", "Warm Red"] { add_ink(tab, ink) }
    tab.click("Post it")
    expect tab.address() == "/jobs/1"
    expect operator.send(Server.jobs.one(1)).posting == cover_job()

    tab.visit("/post")
    expect tab.value("Spare width") == "120" and tab.value("Book title") == ""
  })
}

test "a job that's half posted, or half corrected, is still there after a reload" {
  play(() => {
    operator = signed_in("admin")
    tab = operator.open_tab("/post")
    fill_in_cover_job(tab)
    for ink in ["Black", "Warm Red"] { add_ink(tab, ink) }
    tab.reload()
    expect tab.value("Book title") == "Salt Roads"
    tab.click("Post it")
    expect operator.send(Server.jobs.one(1)).posting == cover_job()

    tab.click("Correct")
    add_ink(tab, "Gold")
    tab.reload()
    tab.click("Save")
    expect operator.send(Server.jobs.one(1)).posting.sheet.inks == ["Black", "Warm Red", "Gold"]
  })
}

test "a half-made correction to the sheet is only listed, if someone has since entered" {
  play(() => {
    (operator, ann) = (with_one_job(), joined("ann"))
    tab = operator.open_tab("/jobs/1/correct")
    tab.type("Book title", "Salt Lanes")
    tab.type("Spare width", "40")
    tab.visit("/")
    ann.send(entering(card()))

    tab.visit("/jobs/1/correct")
    expect tab.value("Spare width") == "120"
    expect says(tab, "couldn't be put back") and says(tab, "Salt Lanes")
  })
}

test "Cancel throws away what was typed about a job" {
  (address, title) = each(("/post", ""), ("/jobs/1/correct", "Salt Roads"))
  play(() => {
    tab = with_one_job().open_tab(address)
    tab.type("Book title", "Second thoughts")
    tab.click("Cancel")
    tab.visit(address)
    expect tab.value("Book title") == title
  })
}

test "a job that's typed as red and blue is posted in red and blue" {
  play(() => {
    operator = signed_in("admin")
    tab = operator.open_tab("/post")
    fill_in_cover_job(tab)
    for ink in ["Red", "Blue"] { add_ink(tab, ink) }
    tab.click("Post it")
    expect operator.send(Server.jobs.one(1)).posting.sheet.inks == ["Red", "Blue"]
  })
}

test "a comma or a semicolon that's typed among the inks separates two of them" {
  play(() => {
    operator = with_one_job(black_job)
    tab = operator.open_tab("/jobs/1/correct")
    add_ink(tab, "Pantone 185, coated; Moss")
    tab.click("Save")
    expect operator.send(Server.jobs.one(1)).posting.sheet.inks
      == ["Black", "Pantone 185", "coated", "Moss"]
  })
}

test "Enter adds the ink that was typed, even if it's part of one that's offered" {
  set_time_limit(3m)
  play(() => {
    tab = signed_in("admin").open_tab("/post")
    tab.press_in("Inks", "arrowdown")
    offered = tab.texts(css("[role=option]"))
    expect offered.has("Warm Red")
    for name in offered {
      for typed in [name[..], name[..3], name[1..]] {
        add_ink(tab, typed)
        expect tab.is_visible("Remove: {typed}")
        tab.click("Remove: {typed}")
      }

      // A whole name is spelled as it is on the can.
      add_ink(tab, " {name.lower_ascii()} ")
      expect tab.is_visible("Remove: {name}")
      tab.click("Remove: {name}")
    }
  })
}

test "the form suggests a spare corner, and warns of one that touches the cover" {
  play(() => {
    tab = signed_in("admin").open_tab("/post")
    fill_in_cover_job(tab)
    tab.click("Use the strip beside the cover")
    expect shown_rect(tab, ".spare") == "125×420 at 500,15"
    tab.click("Use the strip below the cover")
    expect shown_rect(tab, ".spare") == "610×115 at 15,320"
    tab.type("Spare from top", "310")
    expect says(tab, "The spare corner touches the cover.")
  })
}

test "an entry that arrives during a correction fixes the sheet, and the rest is saved" {
  play(() => {
    (operator, ann) = (with_one_job(), joined("ann"))
    tab = operator.open_tab("/jobs/1")
    tab.click("Correct")
    tab.type("Book title", "Salt Lanes")
    tab.type("Spare width", "40")
    ann.send(entering(card()))
    expect becomes_true(10s, () => tab.is_disabled("Spare width"))
    expect tab.value("Spare width") == "120"
    tab.click("Save")
    expect ann.send(Server.jobs.one(1)).posting == cover_job("Salt Lanes")
  })
}

test "a member sees a job being called off, and has none of the operator's controls" {
  play(() => {
    (press, member) = (with_one_job().open_tab("/jobs/1"), joined("ann").open_tab("/jobs/1"))
    expect not member.is_visible("Call off") and not says(member, "sealed entr")
    press.click("Call off")
    press.click("Call it off")
    expect becomes_true(10s, () => says(member, "This job was called off"))

    for address in ["/", "/post", "/jobs/1/correct"] {
      member.visit(address)
      expect not says(member, "Post a job") and not says(member, "Book title")
    }
  })
}

test "a job that looked empty isn't called off if someone has just entered" {
  play(() => {
    (tab, ann) = (with_one_job().open_tab("/jobs/1"), joined("ann"))
    expect tab.is_visible("0 sealed entries")
    tab.click("Call off")
    ann.send(entering(card()))
    wait(each(0s, 2s))
    tab.click("Call it off")
    expect ann.send(Server.jobs.one(1)).stage is :open
    expect says(tab, "has changed since") and tab.is_visible("1 sealed entry")

    wait(1s)
    tab.click("Call off")
    tab.click("Call it off")
    expect ann.send(Server.jobs.one(1)).stage is :called_off
  })
}

// Stet writes this sentence. site/catalogs/en.json rewords it, and goes by its exact text.
test "a title that another operator saves can't turn round the sentence that quotes it" {
  play(() => {
    operator = with_one_job()
    tab = operator.open_tab("/jobs/1/correct")
    tab.type("Book title", "Salt Lanes")
    _ = operator.send(correcting(cover_job(), cover_job("Salt\u{202E}")))
    tab.click("Save")
    expect says(tab, "This changed to “{isolated("Salt\u{202E}")}” while you were editing.")
  })
}
