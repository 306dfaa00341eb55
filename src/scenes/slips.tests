import test_tabs { css }
import server/scenarios
import ../account { joined, signed_in }
import ../fixtures { calling_off, card, draw_seen_by, drawing, entering, poster, posting_job }
import ../main { play }
import ./helpers { says }

with scenarios, test_tabs

test "an extra slip outlasts a draw that's sat out and a job that's called off" {
  play(() => {
    (operator, ann, bo) = (signed_in("admin"), joined("ann"), joined("bo"))
    for _ in 1..=4 { _ = operator.send(posting_job()) }
    ann.send(entering(poster()))
    bo.send(entering(poster()))
    operator.send(drawing())
    names = draw_seen_by(ann).pulls.map(pull => pull.member)
    (winner, loser) = if names[0] == "ann" { (ann, bo) } else { (bo, ann) }

    winner.send(entering(card(), job_id: 2))
    operator.send(drawing(job_id: 2))
    loser.send(entering(card(), job_id: 3))
    operator.send(calling_off(job_id: 3, entry_count: 1))
    loser.send(entering(card(), job_id: 4))

    tab = loser.open_tab("/jobs/4")
    expect says(tab, "You have 2 slips for your next draw.")
    tab.click("Slips")
    expect tab.texts(css("tbody td, tbody th")).join(" ")
      == "{names[1]} 0 1 2 Admin 0 0 1 {names[0]} 2 0 1"
    tab.click("On the press")
    expect tab.texts(css(".past-entries .badge")) == ["No room", "Called off"]

    operator.send(drawing(job_id: 4))
    tab.reload()
    expect tab.texts(css(".past-entries .badge")) == ["Won", "No room", "Called off"]
    expect says(tab, "You have 1 slip for your next draw.")
  })
}
