// The jobs, as members see them.
import server/backend { User }
import ../share/posting { Posting }
import ./state { State }

pub data ShownJob { key id: Int, posting: Posting }

// Gives the jobs whose plates are due soonest first.
export query board(_: User, db: State) -> List<ShownJob> {
  jobs = db.jobs.all().map(row => ShownJob { id: row.key(), posting: row.value().posting })
  jobs.sorted_by(job => job.posting.plates_on)
}
