// Who may see what. Entries are sealed, and main.stet claims that only this file and the store's
// rules can open one.
import calls
import server/backend { Tx, User }
import server/private_rows
import ../share/piece { Piece }
import ./house_rules
import ./roles { Role }
import ./state { Job, State }

pub fn is_operator(user: User) -> Bool { user.role >= Role.operator.rank() }

// Every member may see every job.
pub fn job(db: State, id: Int) -> Job {
  db.jobs.get(id) else fail calls.not_found("There's no such job.")
}

// Returns a job that's still waiting for its draw. Nobody may change any other, or its entries.
pub fn open_job(db: State, id: Int) -> Job {
  found = job(db, id)
  match found.stage {
    :open => found
    :drawn(_) => fail calls.invalid("This job's draw has already been held, and it's final.")
    :called_off => fail calls.invalid("This job has been called off.")
  }
}

pub fn own_piece(db: State, user: User, job_id: Int) -> Piece? {
  claim if result is not none { db.entries.row((job_id, user.id))?.owner == user.id }

  sealed = try db.entries.get((job_id, user.id))
  sealed.read(private_rows.read_as(user.id))?.piece
}

// Only an operator is told how many have entered, so that she knows when a draw is worth holding.
pub fn entry_count(db: State, user: User, job_id: Int) -> Int? {
  if is_operator(user) { db.entries.count_under(job_id) } else { none }
}

// Opens a job's entries for its draw, and gives each piece with its owner's id. This takes a
// transaction so that no query can call it.
pub fn unseal(db: State, tx: Tx, job_id: Int) -> List<(Text, Piece)> {
  claim if succeeds { tx.role >= Role.operator.rank() }
  claim if succeeds { result.all_distinct(entry => entry.0) }
  claim if succeeds {
    every (member_id, piece) in result {
      house_rules.was_entered(db.entries, job_id, member_id, piece)
    }
  }

  claim every member_id: Text {
    if succeeds and db.entries.row((job_id, member_id)) is not none {
      any entry in result { entry.0 == member_id }
    }
  }

  roles.check_at_least(tx.role, :operator)
  db.entries.all().under(job_id).to_list().map((((_, member_id), sealed)) => {
    entry = sealed.read(private_rows.read_as(sealed.owner)) else panic("its owner can read it")
    (member_id, entry.piece)
  })
}
