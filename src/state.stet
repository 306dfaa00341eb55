// What the server saves, and the rules that it follows. Rows are held in memory, and each change is
// synced to a log on disk before the reply is sent.
import time
import server/members
import server/private_rows { Private }
import server/saved_state
import server/store
import ../share/piece { Piece }
import ../share/posting { Posting }
import ./draw { Draw }
import ./landing
import ./roles { Role }

// A form shows the message that follows each `where`.
pub type UserName = Text
  where not it.is_blank() and it.char_count() <= 100, "Enter a name of up to 100 characters."

pub type Stage = open | drawn(Draw) | called_off
pub data Job { posting: Posting, stage: Stage = :open }
pub data Entry { piece: Piece }

// An open job is found by its plate date, and a drawn one by its draw's number.
pub data JobIndexes { open: store.Index<time.Date>, drawn: store.Index<Int> }

pub JobIndexes is store.Indexes<Int, Job> {
  fn add_keys(edit self, _id: Int, job: Job) {
    if job.stage is :open { @open.add(job.posting.plates_on) }
    if job.stage is :drawn(held) { @drawn.add_unique(held.number) }
  }
}

pub type State {
  // By user id. Others are shown these, and never email addresses.
  pub names: store.Table<Text, UserName> = store.Table(),

  // By id, which counts up from 1.
  pub jobs: store.Table<Int, Job, store.InMemory, JobIndexes> = store.Table(),

  // The key is the job's id and the member's, so nobody can have two pieces in one draw.
  pub entries: store.Table<(Int, Text), Private<Entry>> = store.Table(),
}

pub State is store.Tables

// Gives every draw, oldest first.
pub fn State.history(self) -> List<Draw> {
  drawn = @jobs.all_by(it => it.drawn).values()
  drawn.filter_map(job => if job.stage is :drawn(held) { some(copy held) } else { none })
}

pub const database = saved_state.Database<State>.new()

// Users sign in with an email address that they've shown is theirs. Their session is in a cookie.
pub const store_options: saved_state.Options = saved_state.Options {
  members: members.Options {
    token_transport: :cookie,
    names: :confirmed_emails,
    // This lets one admin remove another who has left.
    top_role: Role.admin.rank(),
  },
}

pub State is saved_state.Stored {
  keeps_members = true
  keeps_jobs = true
  staff_role = Role.operator.rank()  // The lowest rank for an export that takes `Staff`.

  // This runs after every change. If a rule is broken, nothing is saved. For each `proved require`,
  // `stet prove` also shows that no mutation can break that rule.
  fn rules(before: State, after: State, edit tx: saved_state.Tx) {
    State { names, jobs, entries } = after
    is_operator = tx.role >= Role.operator.rank()

    only_own_name = names.all_changes(before.names, (member_id, _, _) => member_id == tx.user_id)
    tx.guard_rule("only an operator can set someone else's name", only_own_name or is_operator)

    by_operator = jobs.all_changes(before.jobs, (_, _, _) => is_operator)
    kept_by_operator = tx.keeps_rule("only an operator can post or change a job", by_operator)
    proved require kept_by_operator

    is_printable = jobs.all_new_values(
      before.jobs,
      job => job.posting.sheet.layout,
      layout => layout.flaw() is none,
    )
    kept_printable =
      tx.keeps_rule("the spare corner is on the sheet, and clear of the cover", is_printable)
    proved require kept_printable

    only_own_entry = entries.all_changes(before.entries, (key, _, sealed) => {
      key.1 == tx.user_id and (sealed is none or sealed?.owner == key.1)
    })

    kept_own_entry =
      tx.keeps_rule("only its owner can enter, change or withdraw a piece", only_own_entry)
    proved require kept_own_entry

    suits_sheet = entries.all_changes(before.entries, (key, _, new_entry) => {
      sealed = new_entry else return true
      entry = sealed.read(private_rows.read_as(sealed.owner)) else return false
      jobs.get(key.0) is some(job) and entry.piece.objection(job.posting.sheet) is none
    })

    kept_suits_sheet = tx.keeps_rule("a piece fits the spare corner, and adds no ink", suits_sheet)
    proved require kept_suits_sheet

    is_same_sheet = jobs.all_changes(before.jobs, (id, old_job, new_job) => {
      (some(was), some(now)) = (old_job, new_job) else return true
      was.posting.sheet == now.posting.sheet or before.entries.count_under(id) == 0
    })

    kept_same_sheet = tx.keeps_rule("a sheet doesn't change while anyone is entered", is_same_sheet)
    proved require kept_same_sheet

    in_time = entries.all_changes(before.entries, (key, _, _) => {
      job = before.jobs.get(key.0) else return true
      job.stage is :open
    })

    kept_in_time = tx.keeps_rule("entries are frozen once a job is drawn or called off", in_time)
    proved require kept_in_time

    is_final = jobs.all_changes(before.jobs, (_, old_job, new_job) => {
      job = old_job else return true
      job.stage is :open and new_job is not none
    })

    kept_final = tx.keeps_rule("a draw is final, and no job is removed or reopened", is_final)
    proved require kept_final

    are_apart = jobs.all_changes(before.jobs, (_, _, new_job) => {
      some(Job { posting, stage: :drawn(held) }) = new_job else return true
      landing.is_printable(held.pulls, posting.sheet.layout)
    })

    kept_apart =
      tx.keeps_rule("winners lie apart in the spare corner, as they were entered", are_apart)
    proved require kept_apart

    is_complete = jobs.all_changes(before.jobs, (id, _, new_job) => {
      some(Job { stage: :drawn(held), .. }) = new_job else return true
      hat = entries.all().under(id).to_list()
      hat.size == held.pulls.size and hat.all(((key, sealed)) => {
        entry = sealed.read(private_rows.read_as(sealed.owner)) else return false
        held.pulls.any(
          pull => pull.entrant.member_id == key.1 and pull.entrant.piece == entry.piece
        )
      })
    })

    tx.guard_rule("every entry comes out of the hat exactly once", is_complete)
  }
}
