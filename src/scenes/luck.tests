// What "Your luck" lists.
import test_tabs { BrowserTab, css }
import server/scenarios { TestClient, kill, start }
import ../account { joined, signed_in }
import ../fixtures { calling_off, card, drawing, entering, posting_job }
import ../main { play }
import ../slips

with scenarios, test_tabs

// Posts more jobs, and enters the member in each.
fn enter_new_jobs(operator: TestClient, member: TestClient, count: Int) {
  for _ in 0..count {
    member.send(entering(card(), job_id: operator.send(posting_job())))
  }
}

fn luck(tab: BrowserTab) -> List<Text> {
  tab.reload()
  fates = tab.texts(css(".past-entries .badge"))
  List.filled_by(fates.size, i => {
    link = tab.attribute(css(".past-entries li:nth-child({i + 1}) a"), "href") else "?"
    "{link} {fates[i]}"
  })
}

test "the job that was posted first and drawn last heads the list" {
  play(() => {
    (operator, bo) = (signed_in("admin"), joined("bo"))
    enter_new_jobs(operator, bo, 7)
    for id in [2, 3, 4, 5, 6, 1] { operator.send(drawing(id)) }
    operator.send(calling_off(7, entry_count: 1))
    tab = bo.open_tab("/")
    listed = [1, 6, 5, 4, 3].map(id => "/jobs/{id} Won") + ["/jobs/7 Called off"]
    expect luck(tab) == listed
    kill()
    start([])
    expect luck(tab) == listed

    enter_new_jobs(operator, bo, 5)
    for id in 8..=12 { operator.send(drawing(id)) }
    expect luck(tab) == [12, 11, 10, 9, 8].map(id => "/jobs/{id} Won")
  })
}

test "a called-off job is listed only if it's among my five newest that have ended" {
  play(() => {
    (operator, bo) = (signed_in("admin"), joined("bo"))
    enter_new_jobs(operator, bo, 7)
    for id in [6, 3, 4, 5] { operator.send(drawing(id)) }
    for id in [2, 1] { operator.send(calling_off(id, entry_count: 1)) }
    expect luck(bo.open_tab("/"))
      == [5, 4, 3, 6].map(id => "/jobs/{id} Won") + ["/jobs/2 Called off"]
  })
}

type Ending = drawn | called_off | still_open

// Jobs end in the order of their `turn`. The operator enters each, so any of them can be drawn.
data Story { turn: u8, is_sat_out: Bool, ending: Ending }

test "in whatever order jobs end, the list has my five latest draws, and then the called off" (
  stories: [Story; 8],
) {
  set_time_limit(5m)
  play(() => {
    (operator, bo) = (signed_in("admin"), joined("bo"))

    // Six draws of his own make sure that there are too many to list.
    var all = List.filled_by(6, i => Story { turn: u8(i * 50), is_sat_out: false, ending: :drawn })
    for i, story in stories { all.insert(min(2 * i, all.size), story) }
    ids: List<Int> = List.filled_by(all.size, i => i + 1)
    enter_new_jobs(operator, operator, all.size)
    his = ids.filter(id => not all[id - 1].is_sat_out)
    for id in his { bo.send(entering(card(), job_id: id)) }

    var latest_first = List<Int>()
    for id in ids.sorted_by(id => all[id - 1].turn) {
      story = all[id - 1]
      match story.ending {
        :drawn => operator.send(drawing(id))
        :called_off => operator.send(calling_off(id, if story.is_sat_out { 1 } else { 2 }))
        :still_open => {}
      }

      if story.ending is :drawn and not story.is_sat_out { latest_first.insert(0, id) }
    }

    ended = his.filter(id => all[id - 1].ending is not :still_open)
    called_off = ended.reversed()[..5].filter(id => all[id - 1].ending is :called_off)
    listed = bo.send(Server.slips.my_past_entries())
    expect listed.map(entry => entry.job_id) == latest_first[..5] + called_off
    expect listed[..5].all(entry => entry.fate is some(:won(_)))
    expect listed[5..].all(entry => entry.fate is none)
  })
}
