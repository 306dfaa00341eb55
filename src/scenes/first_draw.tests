// The example in README.md, step by step. Change the two together.
import test_tabs { open_tab }
import server/scenarios { becomes_true, checkpoint }
import ../account { mailed_code, sign_in_by_form }
import ../main { play }
import ./helpers { add_ink, listed_cuts, plate_rows }

with scenarios, test_tabs

test "a newcomer invites a member, posts a job, enters a card, and draws it" {
  set_time_limit(3m)
  play(() => {
    (admin, since) = (open_tab("/"), checkpoint())
    sign_in_by_form(admin, "admin", "a-password")
    admin.click("People")
    admin.type("Their name", "Ann Reed")
    admin.type("Their email", "ann@example.com")
    admin.click("Invite")

    ann = open_tab("/reset#{mailed_code("ann", since)}", browser: "private")
    ann.type("Password", "another-password")
    ann.click("Set password")
    ann.click("Sign in with it")
    sign_in_by_form(ann, "ann", "another-password")

    admin.click("On the press")
    admin.click("Post a job")
    admin.type("Book title", "Salt Roads")
    admin.type("Run length (sheets)", "1500")
    admin.type("Plate date", "2027-03-01")
    admin.type("Paper", "Munken Pure")
    add_ink(admin, "Black")
    admin.click("Post it")
    expect admin.is_visible("200 × 420 mm")

    expect becomes_true(10s, () => ann.is_visible("Salt Roads"))
    ann.click("Salt Roads")
    ann.type("Title of the piece", "Card")
    for control in ["Business card", "Black", "Put it in the hat"] { ann.click(control) }
    expect becomes_true(10s, () => admin.is_visible("1 sealed entry"))

    admin.click("Start the draw")
    admin.click("Draw now")
    expect becomes_true(10s, () => ann.is_visible("You won 1,500 copies of Card."))
    expect plate_rows(ann).map(row => "{row.lies} at {row.left},{row.top}") == ["Upright at 428,18"]
    expect listed_cuts(ann) == [
      "1 | The sheet | 640 × 450 | Down | 428 | 212 | ",
      "2 | Right of cut 1 | 212 × 450 | Down | 85 | 127 | ",
      "3 | Left of cut 2 | 85 × 450 | Across | 18 | 432 | ",
      "4 | Below cut 3 | 85 × 432 | Across | 55 | 377 | 1",
    ]
  })
}
