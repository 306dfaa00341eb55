// Proves that no reply gives away someone else's entry. Each proof makes a call, alters the entry,
// and makes the call again. Nothing runs this code. Add a proof for each new export that takes
// `db`.
import calls { Edit, Seen }
import server/backend { Staff, Tx, User }
import server/private_rows { Private }
import ../share/piece { Piece }
import ../share/posting { Posting, RunLength }
import ../share/sheet { Sheet }
import ./account
import ./book
import ./entries
import ./jobs
import ./press
import ./roles { Role }
import ./slips
import ./state { Entry, State }

// Any saved data, and anything else that might have been entered in place of one member's piece for
// one job, or nothing. It's entered by `other`, who may be the same member.
pub data Worlds { db: State, job_id: Int, owner: Text, instead: Piece?, other: Text }

fn Worlds.altered(self) -> State {
  var db = copy @db
  db.entries.remove((@job_id, @owner))
  if @instead is some(piece) {
    db.entries.put((@job_id, @other), Private(@other, Entry { piece }))
  }

  db
}

fn Worlds.have_same_count(self) -> Bool {
  adds_one = @instead is not none and (@other == @owner or not @db.entries.has((@job_id, @other)))
  @db.entries.has((@job_id, @owner)) == adds_one
}

// A refusal can give a secret away too.
type Outcome<T, E> = replied(T) | refused(E)

fn outcome<T, E>(db: State, call: fn(State) -> T fails E) -> Outcome<T, E> {
  :replied(call(db) catch refusal { return :refused(refusal) })
}

// A member may learn nothing of another's entry, and an operator only how many there are. This
// doesn't call access.stet, or a mistake there would change the rule along with the code.
fn Worlds.look_alike_to<T, E>(self, user: User, call: fn(State) -> T fails E) -> Verdict {
  is_anothers = @owner != user.id and @other != user.id
  is_hidden = is_anothers and (user.role < Role.operator.rank() or @have_same_count())
  (first, second) = (outcome(@db, call), outcome(@altered(), call))
  proof_only(not is_hidden or identical(first, second))
}

fn Worlds.look_alike_to_staff<T, E>(self, call: fn(State) -> T fails E) -> Verdict {
  (first, second) = (outcome(@db, call), outcome(@altered(), call))
  proof_only(not @have_same_count() or identical(first, second))
}

// Returns a mutation's reply, with all that it leaves for its caller to see. `key` stands for any
// entry but the secret ones.
fn Worlds.aftermath<T, E>(
  self,
  db: State,
  key: EntryKey,
  mutate: fn(edit State) -> T fails E,
) -> (T, State, Private<Entry>?) fails E {
  var after = copy db
  reply = mutate(edit after)
  is_secret = key == (@job_id, @owner) or key == (@job_id, @other)
  entry = if is_secret { none } else { after.entries.get(key) }
  (reply, State { ..after, entries: copy @db.entries }, entry)
}

pub type EntryKey = (Int, Text)
pub type Verdict = ProofOnly<Bool>

// ## What anyone may ask

pub fn the_board(worlds: Worlds, user: User) -> Verdict fails nothing {
  claim result

  worlds.look_alike_to(user, db => jobs.board(user, db))
}

pub fn one_job(worlds: Worlds, user: User, id: Int) -> Verdict fails nothing {
  claim result

  worlds.look_alike_to(user, db => jobs.one(user, db, id))
}

pub fn the_offer_of_samples(worlds: Worlds, user: User) -> Verdict fails nothing {
  claim result

  worlds.look_alike_to(user, db => jobs.may_load_samples(user, db))
}

pub fn the_books_contents(worlds: Worlds, user: User) -> Verdict fails nothing {
  claim result

  worlds.look_alike_to(user, db => book.contents(user, db))
}

pub fn a_page_of_the_book(worlds: Worlds, user: User, number: Int?) -> Verdict fails nothing {
  claim result

  worlds.look_alike_to(user, db => book.page(user, db, number))
}

pub fn my_slips(worlds: Worlds, user: User) -> Verdict fails nothing {
  claim result

  worlds.look_alike_to(user, db => slips.mine(user, db))
}

pub fn the_ledger(worlds: Worlds, user: User) -> Verdict fails nothing {
  claim result

  worlds.look_alike_to(user, db => slips.ledger(user, db))
}

pub fn my_past_entries(worlds: Worlds, user: User) -> Verdict fails nothing {
  claim result

  worlds.look_alike_to(user, db => slips.my_past_entries(user, db))
}

pub fn my_name(worlds: Worlds, user: User) -> Verdict fails nothing {
  claim result

  worlds.look_alike_to(user, db => account.my_name(user, db))
}

// ## What an operator may ask

pub fn the_usual_layout(worlds: Worlds, staff: Staff) -> Verdict fails nothing {
  claim result

  worlds.look_alike_to_staff(db => press.usual_layout(staff, db))
}

pub fn a_job_to_correct(worlds: Worlds, staff: Staff, id: Int) -> Verdict fails nothing {
  claim result

  worlds.look_alike_to_staff(db => press.to_correct(staff, db, id))
}

// ## What anyone may do

pub fn entering(
  worlds: Worlds,
  key: EntryKey,
  user: User,
  id: Int,
  seen: Seen<Sheet>,
  seen_run: Seen<RunLength>,
  piece: Piece,
) -> Verdict fails nothing {
  claim result

  worlds.look_alike_to(
    user,
    start => worlds.aftermath(
      start,
      key,
      db => entries.enter(user, edit db, id, seen, seen_run, piece),
    ),
  )
}

pub fn changing(worlds: Worlds, key: EntryKey, user: User, id: Int, edited: Edit<Piece>) -> Verdict
    fails nothing {
  claim result

  worlds.look_alike_to(
    user,
    start => worlds.aftermath(start, key, db => entries.change(user, edit db, id, edited)),
  )
}

pub fn withdrawing(worlds: Worlds, key: EntryKey, user: User, id: Int, seen: Seen<Piece>) -> Verdict
    fails nothing {
  claim result

  worlds.look_alike_to(
    user,
    start => worlds.aftermath(start, key, db => entries.withdraw(user, edit db, id, seen)),
  )
}

pub fn renaming(
  worlds: Worlds,
  key: EntryKey,
  user: User,
  edited: Edit<account.UserName>,
) -> Verdict fails nothing {
  claim result

  worlds.look_alike_to(
    user,
    start => worlds.aftermath(start, key, db => account.rename(user, edit db, edited)),
  )
}

// ## What an operator may do, short of starting a draw

pub fn posting_a_job(
  worlds: Worlds,
  key: EntryKey,
  staff: Staff,
  tx: Tx,
  posted: Posting,
) -> Verdict fails nothing {
  claim result

  worlds.look_alike_to_staff(start => worlds.aftermath(start, key, db => {
    var own_tx = copy tx

    // allow(lost-edit): each world has its own copy, and neither is saved.
    press.post(staff, edit db, edit own_tx, posted)
  }))
}

pub fn correcting(
  worlds: Worlds,
  key: EntryKey,
  staff: Staff,
  tx: Tx,
  id: Int,
  edited: Edit<Posting>,
) -> Verdict fails nothing {
  claim result

  worlds.look_alike_to_staff(start => worlds.aftermath(start, key, db => {
    var own_tx = copy tx

    // allow(lost-edit): each world has its own copy, and neither is saved.
    press.correct(staff, edit db, edit own_tx, id, edited)
  }))
}

pub fn calling_off(
  worlds: Worlds,
  key: EntryKey,
  staff: Staff,
  id: Int,
  seen: Seen<press.Stakes>,
) -> Verdict fails nothing {
  claim result

  worlds.look_alike_to_staff(
    start => worlds.aftermath(start, key, db => press.call_off(staff, edit db, id, seen))
  )
}
