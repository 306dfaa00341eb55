import test_tabs { css }
import server/scenarios
import ../account { joined }
import ../fixtures {
  card, cover_job, draw_seen_by, drawing, entering, poster, posting_job, with_one_job,
}
import ../main { play }
import ./helpers { says, shown_rect }

with scenarios, test_tabs

test "the book has a page for each draw, in the order that they were held" {
  set_time_limit(3m)
  play(() => {
    (operator, ann, bo) = (with_one_job(), joined("ann"), joined("bo"))
    for title in ["Early Bird", "Still Open"] { _ = operator.send(posting_job(cover_job(title))) }

    ann.send(entering(card(), job_id: 2))
    ann.send(entering(poster()))
    bo.send(entering(poster()))
    operator.send(drawing(2, seen: cover_job("Early Bird")))
    operator.send(drawing())
    order = draw_seen_by(ann).pulls.map(pull => pull.member)

    tab = bo.open_tab("/")
    tab.click("Sample book")
    expect tab.is_visible("Page 2 of 2") and not tab.is_visible("Later")
    expect tab.texts(css(".book h2")) == ["Salt Roads"]
    expect tab.texts(css(".book li i")) == order[..1] and tab.is_visible("1. Poster")
    expect tab.is_visible("An extra slip went to {order[1]}.")
    expect shown_rect(tab, ".bleed") == "120×200 at 500,20"
    expect tab.texts(css("tbody td, tbody th"))[..5]
      == ["Early Bird", "Munken 300 gsm", "Black, Warm Red", "1", "1"]
    expect tab.texts(css("tbody td, tbody th"))[5..]
      == ["Salt Roads", "Munken 300 gsm", "Black, Warm Red", "1", "2"]

    tab.click("Earlier")
    expect tab.texts(css(".book h2")) == ["Early Bird"] and not says(tab, "extra slip")
    tab.click("Watch this draw")
    expect tab.address() == "/jobs/2?replay=true" and says(tab, "The hat is being shaken")
  })
}

test "the book is blank until the first draw" {
  play(() => {
    tab = with_one_job().open_tab("/book")
    expect says(tab, "The book is still blank.")
    tab.visit("/book/1")
    expect tab.is_visible("The sample book has no such page.")
  })
}
