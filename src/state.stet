// What the server saves. Rows are held in memory, and each change is synced to a log on disk
// before the reply is sent.
import time
import server/members
import server/private_rows { Private }
import server/saved_state
import server/store
import ../share/piece { Piece }
import ../share/posting { Posting }
import ./draw { Draw }
import ./history
import ./house_rules
import ./names
import ./roles { Role }

// A form shows the message that follows each `where`.
pub type UserName = Text
  where not it.is_blank() and it.char_count() <= 100, "Enter a name of up to 100 characters."

// This isn't unique, since names that were saved by an earlier release may be shared.
pub data NameIndexes { name_key: store.Index<Text> }

pub NameIndexes is store.Indexes<Text, UserName> {
  fn add_keys(edit self, _id: Text, name: UserName) { @name_key.add(names.key_of(name)) }
}

pub type Stage = open | drawn(Draw) | called_off
pub data Job { posting: Posting, stage: Stage = :open }
pub data Entry { piece: Piece }

// An open job is found by its plate date, and a drawn one by its draw's number.
pub data JobIndexes { open: store.Index<time.Date>, drawn: store.Index<Int> }

pub JobIndexes is store.Indexes<Int, Job> {
  fn add_keys(edit self, _id: Int, job: Job) {
    if job.stage is :open { @open.add(job.posting.plates_on) }
    if job.stage is :drawn(held) { @drawn.add_unique(held.number) }
  }
}

pub type State {
  // By user id. Others are shown these, and never email addresses.
  pub names: store.Table<Text, UserName, store.InMemory, NameIndexes> = store.Table(),

  // By id, which counts up from 1.
  pub jobs: store.Table<Int, Job, store.InMemory, JobIndexes> = store.Table(),

  // The key is the job's id and the member's, so nobody can have two pieces in one draw.
  pub entries: store.Table<(Int, Text), Private<Entry>> = store.Table(),
}

pub State is store.Tables

pub const database = saved_state.Database<State>.new()

// Users sign in with an email address that they've shown is theirs. Their session is in a cookie.
pub const store_options: saved_state.Options = saved_state.Options {
  members: members.Options {
    token_transport: :cookie,
    names: :confirmed_emails,
    // This lets one admin remove another who has left.
    top_role: Role.admin.rank(),
  },
}

pub State is saved_state.Stored {
  keeps_members = true
  keeps_jobs = true
  staff_role = Role.operator.rank()  // The lowest rank for an export that takes `Staff`.

  // This runs after every change. If a rule is broken, nothing is saved. For each `proved require`,
  // `stet prove` also shows that no mutation can break that rule.
  fn rules(before: State, after: State, edit tx: saved_state.Tx) {
    // A new table won't compile until it's listed here, as a reminder to give it rules.
    State { names: _, jobs: _, entries: _ } = after

    tx.guard_rule(
      "only an operator can set someone else's name",
      house_rules.may_set_names(before, after, tx),
    )

    kept_names = tx.keeps_rule(
      "a new name can be seen, and is nobody else's",
      house_rules.new_names_stand_out(before, after),
    )
    proved require kept_names

    kept_jobs = tx.keeps_rule(
      "only an operator can post or change a job",
      house_rules.may_change_jobs(before, after, tx),
    )
    proved require kept_jobs

    kept_layouts = tx.keeps_rule(
      "the spare corner is on the sheet, and clear of the cover",
      house_rules.layouts_are_sound(before, after),
    )
    proved require kept_layouts

    kept_sheets = tx.keeps_rule(
      "a sheet doesn't change while anyone is entered",
      house_rules.entered_sheets_stay(before, after),
    )
    proved require kept_sheets

    kept_runs = tx.keeps_rule(
      "a run isn't shortened while anyone is entered",
      house_rules.entered_runs_never_shrink(before, after),
    )
    proved require kept_runs

    kept_owners = tx.keeps_rule(
      "only its owner can enter, change or withdraw a piece",
      house_rules.may_change_entries(before, after, tx),
    )
    proved require kept_owners

    kept_pieces = tx.keeps_rule(
      "a new or changed piece is within the size limit, fits the spare corner, and adds no ink",
      house_rules.pieces_suit_their_jobs(before, after),
    )
    proved require kept_pieces

    kept_frozen = tx.keeps_rule(
      "entries are frozen once a job is drawn or called off",
      house_rules.entries_are_in_time(before, after),
    )
    proved require kept_frozen

    kept_final = tx.keeps_rule(
      "a draw is final, and no job is removed or reopened",
      house_rules.closed_jobs_stay(before, after),
    )
    proved require kept_final

    kept_well_placed = tx.keeps_rule(
      "winners lie apart in the spare corner, as they were entered, and can be parted",
      house_rules.draws_are_well_placed(before, after),
    )
    proved require kept_well_placed

    kept_entrants = tx.keeps_rule(
      "every entry comes out of the hat exactly once",
      house_rules.draws_are_complete(before, after),
    )
    proved require kept_entrants

    kept_fair_skips = tx.keeps_rule(
      "a piece is skipped only if there's no place for it",
      house_rules.draws_have_fair_skips(before, after),
    )
    proved require kept_fair_skips

    kept_best_places = tx.keeps_rule(
      "a winner keeps to the grain if it can, and takes the highest place",
      house_rules.draws_have_best_places(before, after),
    )
    proved require kept_best_places

    kept_true_reasons = tx.keeps_rule(
      "a piece is marked as having no clean cut just if it's skipped though it had a gap",
      house_rules.draws_have_true_reasons(before, after),
    )
    proved require kept_true_reasons

    kept_slips = house_rules.slips_are_earned(before, after)
    tx.guard_rule("a draw has the slips that the earlier ones left", kept_slips)

    // These two proofs rest on the invariant below. A test that breaks a rule on purpose skips
    // them.
    if not tx.skips_proof {
      proof history.same_numbers_stay_in_order(before.jobs, after.jobs)
      proved require if history.is_numbered(before.jobs) { history.is_numbered(after.jobs) }
      proved require if history.is_numbered(before.jobs) { kept_slips }
    }
  }

  // This runs after every change too, and on the saved rows when a new release starts.
  fn invariants(before: State, after: State, edit checks: saved_state.Checks) {
    is_in_order = house_rules.draws_are_numbered(before, after)
    checks.guard_rule("each draw takes the next number", is_in_order)

    // So the proofs in `rules` may take it that the draws were numbered before the change.
    proof history.same_numbers_stay_in_order(before.jobs, after.jobs)
    proved require if history.is_numbered(before.jobs) and is_in_order and checks.have_passed() {
      history.is_numbered(after.jobs)
    }
  }
}
