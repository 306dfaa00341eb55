// What only an operator does. An export that takes `Staff` refuses everyone else.
import calls { Seen }
import random
import time
import server/backend { After, Staff, Tx }
import ../share/posting { Posting }
import ./access
import ./lottery
import ./state { Job, State }

// Returns the new job's id.
export mutation post(_: Staff, edit db: State, edit tx: Tx, posting: Posting) -> Int {
  check_plate_date(posting.plates_on, tx.now)
  if posting.sheet.layout.flaw() is some(flaw) { fail calls.invalid(flaw.message) }

  id = db.jobs.size() + 1
  db.jobs.insert(id, Job { posting })
  id
}

// The seed comes from the server, and is neither shown nor saved.
export mutation start_draw(_: Staff, id: Int, seen: Seen<Posting>) -> After<DrawOrder, ()> {
  After(DrawOrder { id, seen, seed: Random.bytes(8).load_le64(0) })
}

data DrawOrder { id: Int, seen: Seen<Posting>, seed: u64 }

DrawOrder is backend.Change {
  fn save(self, _: Staff, edit db: State, edit tx: Tx) {
    @seen.check_unchanged(access.open_job(db, @id).posting)
    var rng = random.new(@seed)
    lottery.hold(edit db, tx, @id, tx.now, edit rng)
  }
}

// The shop's time zone isn't known, so a date has passed only once it's over everywhere.
fn check_plate_date(plates_on: time.Date, now: Moment) {
  if plates_on < time.date(now - 12h) { fail calls.invalid("That plate date has already passed.") }
}
