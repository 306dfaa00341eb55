// The tests behind `State.rules`. Each says whether a change, from `before` to `after`, keeps one
// rule. They look only at the rows that changed.
import server/private_rows { Private }
import server/saved_state { Tx }
import server/store
import ../share/piece { Piece }
import ../share/posting { Posting }
import ../share/sheet { Layout }
import ./draw { Draw }
import ./history
import ./landing { Pull }
import ./names
import ./promise_checks
import ./promises
import ./roles { Role }
import ./state { Entry, Job, State }

pub type Entries = store.Table<(Int, Text), Private<Entry>>

// A sample member's id begins with this, and no account's does.
pub const sample_prefix = "sample:"

fn is_by_operator(tx: Tx) -> Bool { tx.role >= Role.operator.rank() }

pub fn may_set_names(before: State, after: State, tx: Tx) -> Bool {
  is_by_operator(tx) or after.names.all_changes(before.names, (id, _, _) => id == tx.user_id)
}

// A name that's only respelled keeps its key, so it isn't new.
pub fn new_names_stand_out(before: State, after: State) -> Bool {
  after.names.all_changes(before.names, (id, old_name, new_name) => {
    key = names.key_of(new_name else return true)
    if old_name is some(was) and names.key_of(was) == key { return true }
    holders = after.names.all_with_key(it => it.name_key, key).keys()
    not key.is_empty() and holders.all(holder => holder == id)
  })
}

// This is the same rule, in a form that a loop's invariant can use.
pub spec fn all_new_names_stand_out(before: State, after: State) -> Bool {
  every id: Text {
    if after.names.row(id) is some(name) {
      key = names.key_of(name)
      (before.names.row(id) is some(was) and names.key_of(was) == key)
        or (not key.is_empty() and every other: Text {
          if after.names.row(other) is some(theirs) and names.key_of(theirs) == key { other == id }
        })
    }
  }
}

// ## Jobs

pub fn may_change_jobs(before: State, after: State, tx: Tx) -> Bool {
  after.jobs.all_changes(before.jobs, (_, _, _) => is_by_operator(tx))
}

pub fn layouts_are_sound(before: State, after: State) -> Bool {
  after.jobs.all_new_values(
    before.jobs,
    job => job.posting.sheet.layout,
    layout => layout.flaw() is none,
  )
}

pub fn entered_sheets_stay(before: State, after: State) -> Bool {
  after.jobs.all_changes(before.jobs, (id, old_job, new_job) => {
    (some(was), some(now)) = (old_job, new_job) else return true
    was.posting.sheet == now.posting.sheet or before.entries.count_under(id) == 0
  })
}

pub fn entered_runs_never_shrink(before: State, after: State) -> Bool {
  after.jobs.all_changes(before.jobs, (id, old_job, new_job) => {
    (some(was), some(now)) = (old_job, new_job) else return true
    now.posting.run_length >= was.posting.run_length or after.entries.count_under(id) == 0
  })
}

// ## Entries

pub fn may_change_entries(before: State, after: State, tx: Tx) -> Bool {
  may_load_samples = is_by_operator(tx) and before.jobs.size() == 0
  after.entries.all_changes(before.entries, ((_, member_id), _, sealed) => {
    is_sample = may_load_samples and member_id.starts_with(sample_prefix)
    (member_id == tx.user_id or is_sample) and (sealed is none or sealed?.owner == member_id)
  })
}

// Only a new or changed piece is judged, so one that came before its job's size limit may stay.
pub fn pieces_suit_their_jobs(before: State, after: State) -> Bool {
  after.entries.all_changes(before.entries, ((job_id, _), _, new_entry) => {
    sealed = new_entry else return true
    after.jobs.get(job_id) is some(job) and suits(sealed, job.posting)
  })
}

// This is the same rule, in a form that a loop's invariant can use.
pub spec fn new_pieces_suit(before: State, after: State) -> Bool {
  every key: (Int, Text) {
    if after.entries.row(key) is some(sealed)
        and not identical(before.entries.row(key), after.entries.row(key)) {
      after.jobs.row(key.0) is some(job) and suits(sealed, job.posting)
    }
  }
}

fn suits(sealed: Private<Entry>, posting: Posting) -> Bool {
  contents(sealed) is some(entry)
    and entry.piece.objection(posting.sheet, posting.size_limit) is none
}

pub fn entries_are_in_time(before: State, after: State) -> Bool {
  after.entries.all_changes(before.entries, ((job_id, _), _, _) => {
    job = before.jobs.get(job_id) else return true
    job.stage is :open
  })
}

fn contents(sealed: Private<Entry>) -> read Entry? {
  sealed.read(private_rows.read_as(sealed.owner))
}

// ## Draws

pub fn closed_jobs_stay(before: State, after: State) -> Bool {
  after.jobs.all_changes(before.jobs, (_, old_job, new_job) => {
    job = old_job else return true
    job.stage is :open and new_job is not none
  })
}

// Whether each draw that the change saves passes a test. That also gets its job's id and layout.
fn all_new_draws(before: State, after: State, passes: fn(Draw, Int, Layout) -> Bool) -> Bool {
  after.jobs.all_changes(before.jobs, (id, _, new_job) => {
    some(Job { posting, stage: :drawn(held) }) = new_job else return true
    passes(held, id, posting.sheet.layout)
  })
}

pub fn draws_are_well_placed(before: State, after: State) -> Bool {
  all_new_draws(before, after, (held, _, layout) => {
    promise_checks.are_well_placed(held.pulls, layout)
  })
}

pub fn draws_have_fair_skips(before: State, after: State) -> Bool {
  all_new_draws(before, after, (held, _, layout) => {
    promise_checks.have_fair_skips(held.pulls, layout)
  })
}

pub fn draws_have_best_places(before: State, after: State) -> Bool {
  all_new_draws(before, after, (held, _, layout) => {
    promise_checks.have_best_places(held.pulls, layout)
  })
}

pub fn draws_have_true_reasons(before: State, after: State) -> Bool {
  all_new_draws(before, after, (held, _, layout) => {
    promise_checks.have_true_reasons(held.pulls, layout)
  })
}

// These are the same four rules, in a form that a loop's invariant can use.
pub spec fn all_draws_keep_their_promises(db: State) -> Bool {
  every id: Int {
    if db.jobs.row(id) is some(Job { posting, stage: :drawn(held) }) {
      promises.are_all_kept(held.pulls, posting.sheet.layout)
    }
  }
}

pub fn draws_are_complete(before: State, after: State) -> Bool {
  all_new_draws(before, after, (held, id, _) => has_each_entry(held.pulls, after.entries, id))
}

// This is the same rule, in a form that a loop's invariant can use.
pub spec fn all_draws_are_complete(db: State) -> Bool {
  every id: Int {
    if db.jobs.row(id) is some(Job { stage: :drawn(held), .. }) {
      pulls_each_entry_once(held.pulls, db.entries, id)
    }
  }
}

fn has_each_entry(pulls: [Pull], entries: Entries, job_id: Int) -> Bool {
  claim result == pulls_each_entry_once(pulls, entries, job_id)

  for turn, Pull { entrant, .. } in pulls {
    if pulls[..turn].any(earlier => earlier.entrant.member_id == entrant.member_id) { return false }
    if not was_entered(entries, job_id, entrant.member_id, entrant.piece) { return false }
  }

  entries.keys_in(:under(job_id))
    .all(((_, member_id)) => pulls.any(pull => pull.entrant.member_id == member_id))
}

pub spec fn pulls_each_entry_once(pulls: [Pull], entries: Entries, job_id: Int) -> Bool {
  pulls.all_distinct(pull => pull.entrant.member_id)
    and every pull in pulls {
      was_entered(entries, job_id, pull.entrant.member_id, pull.entrant.piece)
    }
    and every member_id: Text {
      if entries.row((job_id, member_id)) is not none {
        any pull in pulls { pull.entrant.member_id == member_id }
      }
    }
}

pub fn was_entered(entries: Entries, job_id: Int, member_id: Text, piece: Piece) -> Bool {
  entries.get((job_id, member_id)) is some(sealed) and contents(sealed)?.piece == piece
}

// ## One draw after another

pub fn draws_are_numbered(before: State, after: State) -> Bool {
  after.jobs.all_changes(before.jobs, (_, was, now) => draw_number(was) == draw_number(now))
    or history.has_no_gap_or_repeat(after.jobs)
}

fn draw_number(job: Job?) -> Int? {
  if job is some(Job { stage: :drawn(held), .. }) { held.number } else { none }
}

pub fn slips_are_earned(before: State, after: State) -> Bool {
  all_new_draws(before, after, (held, _, _) => history.has_right_slips(held, after.jobs))
}
