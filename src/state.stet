// What the server saves, and the rules that it follows. Rows are held in memory, and each change is
// synced to a log on disk before the reply is sent.
import server/members
import server/private_rows { Private }
import server/saved_state
import server/store
import ../share/piece { Piece }
import ../share/posting { Posting }
import ./roles { Role }

// A form shows the message that follows each `where`.
pub type UserName = Text
  where not it.is_blank() and it.char_count() <= 100, "Enter a name of up to 100 characters."

pub data Job { posting: Posting }
pub data Entry { piece: Piece }

pub type State {
  // By user id. Others are shown these, and never email addresses.
  pub names: store.Table<Text, UserName> = store.Table(),
  pub jobs: store.Table<Int, Job> = store.Table(),  // by id, which counts up from 1

  // The key is the job's id and the member's, so nobody can have two pieces in one draw.
  pub entries: store.Table<(Int, Text), Private<Entry>> = store.Table(),
}

pub State is store.Tables

pub const database = saved_state.Database<State>.new()

// Users sign in with an email address that they've shown is theirs. Their session is in a cookie.
pub const store_options: saved_state.Options = saved_state.Options {
  members: members.Options {
    token_transport: :cookie,
    names: :confirmed_emails,
    // This lets one admin remove another who has left.
    top_role: Role.admin.rank(),
  },
}

pub State is saved_state.Stored {
  keeps_members = true
  keeps_jobs = true
  staff_role = Role.operator.rank()  // The lowest rank for an export that takes `Staff`.

  // This runs after every change. If a rule is broken, nothing is saved. For each `proved require`,
  // `stet prove` also shows that no mutation can break that rule.
  fn rules(before: State, after: State, edit tx: saved_state.Tx) {
    State { names, jobs, entries } = after
    is_operator = tx.role >= Role.operator.rank()

    only_own_name = names.all_changes(before.names, (member_id, _, _) => member_id == tx.user_id)
    tx.guard_rule("only an operator can set someone else's name", only_own_name or is_operator)

    by_operator = jobs.all_changes(before.jobs, (_, _, _) => is_operator)
    kept_by_operator = tx.keeps_rule("only an operator can post or change a job", by_operator)
    proved require kept_by_operator

    is_printable = jobs.all_new_values(
      before.jobs,
      job => job.posting.sheet.layout,
      layout => layout.flaw() is none,
    )
    kept_printable =
      tx.keeps_rule("the spare corner is on the sheet, and clear of the cover", is_printable)
    proved require kept_printable

    only_own_entry = entries.all_changes(before.entries, (key, _, sealed) => {
      key.1 == tx.user_id and (sealed is none or sealed?.owner == key.1)
    })

    kept_own_entry =
      tx.keeps_rule("only its owner can enter, change or withdraw a piece", only_own_entry)
    proved require kept_own_entry

    suits_sheet = entries.all_changes(before.entries, (key, _, new_entry) => {
      sealed = new_entry else return true
      entry = sealed.read(private_rows.read_as(sealed.owner)) else return false
      jobs.get(key.0) is some(job) and entry.piece.objection(job.posting.sheet) is none
    })

    kept_suits_sheet = tx.keeps_rule("a piece fits the spare corner, and adds no ink", suits_sheet)
    proved require kept_suits_sheet
  }
}
