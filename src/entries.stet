// A member's own entry. Nothing here looks at anyone else's, so no refusal can give one away.
import calls { Edit, Seen }
import server/backend { User }
import server/private_rows { Private }
import ../share/piece { Piece }
import ../share/posting { Posting, RunLength }
import ../share/sheet { Sheet }
import ./access
import ./house_rules
import ./state { Entry, Job, State }

// `seen` and `seen_run` are what the member was shown, so nobody is entered for a paper they didn't
// choose, or for fewer copies.
export mutation enter(
  user: User,
  edit db: State,
  job_id: Int,
  seen: Seen<Sheet>,
  seen_run: Seen<RunLength>,
  piece: Piece,
) {
  // The store's rules would be kept by a server that refused everyone, or that saved another piece.
  claim if (old db).jobs.row(job_id) is some(Job { posting, stage: :open })
      and (old db).entries.row((job_id, user.id)) is none
      and seen.value == posting.sheet
      and seen_run.value <= posting.run_length
      and piece.objection(posting.sheet, posting.size_limit) is none {
    succeeds
  }

  // From here to the draw, the store's rules keep the run from shrinking.
  claim if succeeds {
    db.jobs.row(job_id) is some(job) and job.posting.run_length >= seen_run.value
  }

  claim if succeeds { house_rules.was_entered(db.entries, job_id, user.id, piece) }
  claim leaves_the_rest(old db, db, (job_id, user.id))

  Posting { sheet, run_length, .. } = access.open_job(db, job_id).posting
  if db.entries.has((job_id, user.id)) {
    fail calls.invalid("You already have a piece in this draw. Change or withdraw that one.")
  }

  seen.check_unchanged(sheet)
  if run_length < seen_run.value { seen_run.check_unchanged(run_length) }
  put(edit db, job_id, user.id, piece)
}

export mutation change(user: User, edit db: State, job_id: Int, edited: Edit<Piece>) -> Piece {
  // A change is judged as a new piece would be, whatever the size of the one that it replaces.
  claim every wanted: Piece {
    if (old db).jobs.row(job_id) is some(Job { posting, stage: :open })
        and access.own_piece(old db, user, job_id) is some(was)
        and identical(edited, Edit.of(was, wanted)) {
      succeeds == (wanted.objection(posting.sheet, posting.size_limit) is none)
        and if succeeds { result == wanted }
    }
  }

  claim if succeeds { house_rules.was_entered(db.entries, job_id, user.id, result) }
  claim leaves_the_rest(old db, db, (job_id, user.id))

  _ = access.open_job(db, job_id)
  saved =
    access.own_piece(db, user, job_id) else fail calls.not_found("You have no piece in this draw.")
  piece = edited.over(saved)
  put(edit db, job_id, user.id, piece)
  piece
}

export mutation withdraw(user: User, edit db: State, job_id: Int, seen: Seen<Piece>) {
  claim if succeeds { db.entries.row((job_id, user.id))?.owner != user.id }
  claim leaves_the_rest(old db, db, (job_id, user.id))

  _ = access.open_job(db, job_id)
  saved = access.own_piece(db, user, job_id) else return
  seen.check_unchanged(saved)
  db.entries.remove((job_id, user.id))
}

// The store's rules would let a call touch its caller's pieces in other jobs too.
spec fn leaves_the_rest(before: State, after: State, own: (Int, Text)) -> Bool {
  every key: (Int, Text) {
    key == own or identical(before.entries.row(key), after.entries.row(key))
  }
}

pub fn put(edit db: State, job_id: Int, member_id: Str, piece: Piece) {
  claim house_rules.new_pieces_suit(old db, db) and identical(db.jobs, old db.jobs)

  Posting { sheet, size_limit, .. } = access.open_job(db, job_id).posting
  if piece.objection(sheet, size_limit) is some(objection) {
    fail calls.invalid(objection.message(sheet.layout))
  }

  db.entries.put((job_id, member_id), Private(member_id, Entry { piece }))
}
