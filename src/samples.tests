import server/scenarios
import ../share/cutting { list_cuts }
import ./account { joined, signed_in }
import ./fixtures { draw_seen_by, refusal, with_one_job }
import ./jobs
import ./main { play }

with scenarios

test "the samples have two open jobs, and three draws with winners and losers" {
  play(() => {
    (operator, ann) = (signed_in("admin"), joined("ann"))
    expect ann.send(Server.samples.load()) fails e and e.kind is :forbidden
    operator.send(Server.samples.load())
    expect ann.send(Server.jobs.board()).map(job => job.id) == [4, 5]
    expect [1, 2, 3, 4, 5].all(id => ann.send(Server.jobs.one(id)).posting.size_limit is none)
    for id in 1..=3 {
      pulls = draw_seen_by(ann, id).pulls
      expect 0 < pulls.count(pull => pull.fate is not :won(_)) < pulls.size
      expect pulls.all(pull => not pull.member.is_empty())
      layout = ann.send(Server.jobs.one(id)).posting.sheet.layout
      winners = pulls.filter_map(pull => pull.fate.spot()).map(spot => spot.trimmed(layout.bleed))
      expect list_cuts(layout, winners) is not none
    }
  })
}

test "the samples are never mixed in with real jobs" {
  play(() => {
    expect refusal(with_one_job(), Server.samples.load()).contains("before any job")
  })
}
