// What happens between people, and when the network or the server lets them down.
import tasks
import test_tabs { css }
import server/scenarios { becomes_true, kill, start, wait }
import ../account { joined }
import ../fixtures {
  card, draw_seen_by, drawing, entering, poster, posting_job, refusal, with_one_job,
}
import ../book
import ../jobs
import ../main { play }
import ../people { invited }
import ../slips
import ./helpers { fill_in_card, says }

with scenarios

test "when two operators start a draw as members enter, it's held once, with those who got in" {
  set_time_limit(3m)
  play(() => {
    (first, second) = (with_one_job(), invited("olga", :operator).0)
    everyone = [joined("ann"), copy first, joined("bo"), second, joined("cy")]
    first.send(entering(card()))
    simulate(only: [], () => {
      worked = tasks.map_index(everyone.size, i => {
        call = if i % 2 == 1 { drawing() } else { entering(card()) }
        everyone[i].post_call(call).status() == 200
      })

      expect worked[1] != worked[3]
      for i in [0, 2, 4] {
        expect draw_seen_by(everyone[i]).pulls.any(pull => pull.is_mine) == worked[i]
      }
    })
  })
}

test "when two jobs are drawn at once, the later draw counts the earlier one's loss" {
  set_time_limit(3m)
  play(() => {
    (operator, ann) = (with_one_job(), joined("ann"))
    _ = operator.send(posting_job())
    for id in [1, 2] {
      ann.send(entering(poster(), job_id: id))
      operator.send(entering(poster(), job_id: id))
    }

    simulate(only: [], () => {
      _ = tasks.map_index(2, i => operator.post_call(drawing(i + 1)))
      draws = [1, 2].map(id => draw_seen_by(ann, id))
      slips_by_page = draws.map(held => (held.number, held.pulls.sum(pull => pull.slips)))
      expect slips_by_page.sorted() == [(1, 2), (2, 3)]
    })
  })
}

test "a draw is held once, even if the server crashes or its disk fails" {
  set_time_limit(3m)
  play(() => {
    (operator, ann) = (with_one_job(), joined("ann"))
    ann.send(entering(poster()))
    operator.send(entering(poster()))
    same_press = operator.with_header("idempotency-key", "the-draw")
    _ = simulate(() => same_press.post_call(drawing()))
    same_press.send(drawing())
    expect ann.send(Server.book.contents()).size == 1
    expect ann.send(Server.slips.ledger()).map(standing => standing.slips) == [2, 1]
  })
}

test "a restart keeps the entries and the result, and allows no second draw" {
  play(() => {
    (operator, ann) = (with_one_job(), joined("ann"))
    ann.send(entering(poster()))
    operator.send(entering(poster()))
    kill()
    start([])
    operator.send(drawing())
    held = draw_seen_by(ann)
    kill()
    start([])
    expect refusal(operator, drawing()).contains("already been held")
    expect draw_seen_by(ann) == held and held.pulls.size == 2
  })
}

test "a piece is entered once, whatever the network does" with test_tabs {
  play(() => {
    (operator, tab) = (with_one_job(), joined("ann").open_tab("/jobs/1"))
    fill_in_card(tab)
    tab.set_network(each(:lost_request(1), :lost_reply(1), :repeat(5s)))
    tab.click("Put it in the hat")
    wait(45s)
    expect operator.send(Server.jobs.one(1)).entry_count == 1
    expect tab.is_visible("In the hat") and not says(tab, "already have a piece")
  })
}

test "a member whose entry is overtaken by the draw is told so" with test_tabs {
  set_time_limit(3m)
  play(() => {
    (operator, tab) = (with_one_job(), joined("ann").open_tab("/jobs/1"))
    operator.send(entering(poster()))
    fill_in_card(tab)
    tab.set_network(:late_request(2s))
    tab.click("Put it in the hat")
    operator.send(drawing())
    expect becomes_true(10s, () => says(tab, "This job's draw has already been held"))
    expect becomes_true(20s, () => tab.texts(css(".pulls strong")) == ["Poster"])
  })
}
