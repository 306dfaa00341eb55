// Who may see what. Entries are sealed, and main.stet claims that only this file and the store's
// rules can open one.
import calls
import server/backend { User }
import server/private_rows
import ../share/piece { Piece }
import ./roles { Role }
import ./state { Job, State }

pub fn is_operator(user: User) -> Bool { user.role >= Role.operator.rank() }

// Every member may see every job.
pub fn job(db: State, id: Int) -> Job {
  db.jobs.get(id) else fail calls.not_found("There's no such job.")
}

pub fn own_piece(db: State, user: User, job_id: Int) -> Piece? {
  claim if result is not none { db.entries.row((job_id, user.id))?.owner == user.id }

  sealed = try db.entries.get((job_id, user.id))
  sealed.read(private_rows.read_as(user.id))?.piece
}

// Only an operator is told how many have entered, so that she knows when a draw is worth holding.
pub fn entry_count(db: State, user: User, job_id: Int) -> Int? {
  if is_operator(user) { db.entries.count_under(job_id) } else { none }
}
