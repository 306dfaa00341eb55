// What "Your luck" lists.
import test_tabs { BrowserTab, css }
import server/scenarios { TestClient, kill, start }
import ../account { joined, signed_in }
import ../fixtures { calling_off, card, cover_job, drawing, entering }
import ../main { play }
import ../press

with scenarios, test_tabs

// Posts more jobs, and enters the member in each.
fn enter_new_jobs(operator: TestClient, member: TestClient, count: Int) {
  for _ in 0..count {
    member.send(entering(card(), job_id: operator.send(Server.press.post(cover_job()))))
  }
}

fn luck(tab: BrowserTab) -> List<Text> {
  tab.reload()
  fates = tab.texts(css(".past-entries .badge"))
  List.filled_by(fates.size, i => {
    link = tab.attribute(css(".past-entries li:nth-child({i + 1}) a"), "href") else "?"
    "{link} {fates[i]}"
  })
}

test "the job that was posted first and drawn last heads the list" {
  play(() => {
    (operator, bo) = (signed_in("admin"), joined("bo"))
    enter_new_jobs(operator, bo, 7)
    for id in [2, 3, 4, 5, 6, 1] { operator.send(drawing(id)) }
    operator.send(calling_off(7, entry_count: 1))
    tab = bo.open_tab("/")
    listed = [1, 6, 5, 4, 3].map(id => "/jobs/{id} Won") + ["/jobs/7 Called off"]
    expect luck(tab) == listed
    kill()
    start([])
    expect luck(tab) == listed

    enter_new_jobs(operator, bo, 5)
    for id in 8..=12 { operator.send(drawing(id)) }
    expect luck(tab) == [12, 11, 10, 9, 8].map(id => "/jobs/{id} Won")
  })
}
