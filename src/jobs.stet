// The jobs, as each person may see them.
import server/backend { User }
import ../share/piece { Piece }
import ../share/posting { Posting }
import ./access
import ./state { Job, State }

pub data ShownJob {
  key id: Int,
  posting: Posting,
  my_piece: Piece?,
  entry_count: Int?,  // This is none for all but an operator.
}

fn shown(db: State, user: User, id: Int, job: Job) -> ShownJob {
  ShownJob {
    id,
    posting: job.posting,
    my_piece: access.own_piece(db, user, id),
    entry_count: access.entry_count(db, user, id),
  }
}

// Gives the jobs whose plates are due soonest first.
export query board(user: User, db: State) -> List<ShownJob> {
  jobs = db.jobs.all().map(row => shown(db, user, row.key(), row.value()))
  jobs.sorted_by(job => job.posting.plates_on)
}

export query one(user: User, db: State, id: Int) -> ShownJob {
  shown(db, user, id, access.job(db, id))
}
