import test_tabs { css }
import server/scenarios
import ../account { joined, signed_in }
import ../fixtures { card, entering, with_one_job }
import ../main { play }

with scenarios, test_tabs

test "a job's card shows my own entry, and shows the count only to an operator" {
  play(() => {
    (operator, ann) = (with_one_job(), joined("ann"))
    ann.send(entering(card()))
    tab = ann.open_tab("/")
    expect tab.texts(css(".job-card p"))
      == ["Plates on Mar 5, 2027", "1,500 sheets of Munken 300 gsm"]
    expect tab.texts(css(".ink")) == ["Black", "Warm Red"]
    expect tab.texts(css(".job-card .badge")) == ["You entered Card"]
    expect operator.open_tab("/").texts(css(".job-card .badge"))
      == ["Open for your piece", "1 entry"]
  })
}

test "an empty board offers the samples to an operator" {
  play(() => {
    member = joined("ann").open_tab("/")
    expect member.has_text(css("main"), "No job is waiting")
      and not member.is_visible("Load the samples")

    tab = signed_in("admin").open_tab("/")
    tab.click("Load the samples")
    tab.click("Load them")
    expect tab.texts(css(".job-card h2")) == ["Salt Roads", "Letters to a Young Compositor"]
  })
}
