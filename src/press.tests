import test_tabs { css }
import server/scenarios { anonymous }
import ../share/geometry { Rect }
import ../share/sheet { Layout }
import ./account { joined, signed_in }
import ./fixtures { cover_job, plain_layout, refusal }
import ./jobs
import ./main { play }

with scenarios

test "members see the posted jobs, with the soonest plates first" with test_tabs {
  play(() => {
    operator = signed_in("admin")
    expect operator.send(Server.press.post(cover_job("Later", "2027-03-09"))) == 1
    expect operator.send(Server.press.post(cover_job("Sooner", "2027-03-02"))) == 2
    expect joined("ann").open_tab("/").texts(css(".job-card h2")) == ["Sooner", "Later"]
    expect anonymous().send(Server.jobs.board()) fails e and e.kind is :signed_out
  })
}

test "a member can't post a job" {
  play(() => {
    expect joined("ann").send(Server.press.post(cover_job())) fails e and e.kind is :forbidden
  })
}

test "a job is refused if its date has passed, or its spare corner touches the cover" {
  play(() => {
    operator = signed_in("admin")
    late = cover_job(plates_on: "2027-02-27")
    expect refusal(operator, Server.press.post(late)) == "That plate date has already passed."

    layout = Layout { ..plain_layout, spare: Rect { ..plain_layout.spare, left: 490 } }
    expect refusal(operator, Server.press.post(cover_job(layout: layout)))
      .contains("touches the cover")
    expect operator.send(Server.jobs.board()).is_empty()
  })
}
