// Jobs that were saved before a job could have a size limit.
import test_tabs
import server/scenarios { kill, start }
import ../../share/posting { Posting }
import ../fixtures { card, correcting, draw_seen_by, limit }
import ../jobs
import ../slips
import ./helpers { play_on_saved, with_new_password }

with scenarios, test_tabs

// The app saved this at commit 3e20a23, and the log's padding has been cut off. It has the samples,
// a poster that the admin entered for job 4, and job 6, which nobody has entered.
const earlier_data = embed "no_limits/"

test "earlier jobs have no limit, and their entries, draws and slips are as they were" {
  set_time_limit(3m)
  play_on_saved(earlier_data, () => {
    operator = with_new_password("admin")
    saved = [1, 2, 3, 4, 5, 6].map(id => operator.send(Server.jobs.one(id)))
    expect saved.all(job => job.posting.size_limit is none)
    expect saved.filter_map(job => job.entry_count) == [9, 9, 9, 10, 9, 0]
    expect saved[3].my_piece == card("Poster", 190, 400)

    winners = [1, 2, 3].map(
      id => draw_seen_by(operator, id).pulls
        .filter_map(
          pull => pull.fate.spot()
            .map(spot => "{pull.member.cut(' ').0} {spot.box.left},{spot.box.top}")
        )
        .join("; ")
    )
    expect winners == [
      "Greta 425,15; Celia 536,15; Inês 425,169; Bram 536,121; Dov 536,307",
      "Hiro 15,260; Esme 201,260; Greta 355,260; Bram 15,316",
      "Farid 435,185; Dov 524,185; Celia 435,244; Inês 524,294; Esme 598,294",
    ]
    expect operator.send(Server.slips.ledger())
        .filter(row => row.slips > 1)
        .map(row => "{row.member} {row.slips}")
      == ["Ada Okafor 4", "Bram de Wit 2", "Greta Lindqvist 2", "Hiro Tanabe 2"]
  })
}

test "an earlier job can be given a limit, which it still has after a restart" {
  set_time_limit(3m)
  play_on_saved(earlier_data, () => {
    operator = with_new_password("admin")
    saved = operator.send(Server.jobs.one(6)).posting
    limited = Posting { ..saved, size_limit: limit(105, 148) }
    _ = operator.send(correcting(saved, limited, job_id: 6))

    kill()
    start(["DATA=earlier"])
    expect operator.send(Server.jobs.one(6)).posting == limited
    tab = operator.open_tab("/jobs/6")
    expect tab.is_visible("105 × 148 mm")
    tab.visit("/post")
    expect tab.value("One side (mm)") == "" and tab.value("Other side (mm)") == ""
  })
}
