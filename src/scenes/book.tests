import test_tabs { css }
import server/scenarios { becomes_true }
import ../../share/reading_order { isolated }
import ../account { joined, signed_in }
import ../fixtures {
  black_job, card, cover_job, draw_seen_by, drawing, entering, poster, posting_job, with_one_job,
}
import ../main { play }
import ./helpers { says, shown_rect, table_rows }

with scenarios, test_tabs

test "the book has a page for each draw, in the order that they were held" {
  set_time_limit(3m)
  play(() => {
    (operator, ann, bo) = (with_one_job(), joined("ann"), joined("bo"))
    for title in ["Early Bird", "Still Open"] { _ = operator.send(posting_job(cover_job(title))) }

    ann.send(entering(card(), job_id: 2))
    ann.send(entering(poster()))
    bo.send(entering(poster()))
    operator.send(drawing(2, seen: cover_job("Early Bird")))
    operator.send(drawing())
    order = draw_seen_by(ann).pulls.map(pull => pull.member)

    tab = bo.open_tab("/")
    tab.click("Sample book")
    expect tab.is_visible("Page 2 of 2") and not tab.is_visible("Later")
    expect tab.texts(css(".book h2")) == ["Salt Roads"]
    expect tab.texts(css(".book li i")) == order[..1] and tab.is_visible("1. Poster")
    expect tab.is_visible("An extra slip went to {order[1]}.")
    expect shown_rect(tab, ".bleed") == "120×200 at 500,20"
    expect tab.texts(css("tbody td, tbody th"))[..5]
      == ["Early Bird", "Munken 300 gsm", "Black, Warm Red", "1", "1"]
    expect tab.texts(css("tbody td, tbody th"))[5..]
      == ["Salt Roads", "Munken 300 gsm", "Black, Warm Red", "1", "2"]

    tab.click("Earlier")
    expect tab.texts(css(".book h2")) == ["Early Bird"] and not says(tab, "extra slip")
    tab.click("Watch this draw")
    expect tab.address() == "/jobs/2?replay=true" and says(tab, "The hat is being shaken")
  })
}

test "Contents can be sorted and searched by inks, whichever way they read" {
  set_time_limit(3m)
  play(() => {
    operator = signed_in("admin")
    for job in [cover_job(inks: ["אדום", "Black"]), cover_job(inks: ["Teal", "Black"]), black_job] {
      id = operator.send(posting_job(job))
      operator.send(entering(card(), job_id: id, seen: job))
      operator.send(drawing(id, seen: job))
    }

    (black, teal, red) = (
      "Salt Roads | Munken 300 gsm | Black | 1 | 3",
      "Salt Roads | Munken 300 gsm | Teal, Black | 1 | 2",
      "Salt Roads | Munken 300 gsm | {isolated("אדום")}, Black | 1 | 1",
    )
    tab = operator.open_tab("/book")
    tab.click(css("th button", text: "Inks"))
    expect table_rows(tab) == [black, teal, red]
    tab.type(css("input[type=search]"), "אדום")
    expect becomes_true(5s, () => table_rows(tab) == [red])
  })
}

test "the book is blank until the first draw" {
  play(() => {
    tab = with_one_job().open_tab("/book")
    expect says(tab, "The book is still blank.")
    tab.visit("/book/1")
    expect tab.is_visible("The sample book has no such page.")
  })
}
