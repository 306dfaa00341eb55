// What only an operator does. An export that takes `Staff` refuses everyone else.
import calls
import time
import server/backend { Staff, Tx }
import ../share/posting { Posting }
import ./state { Job, State }

// Returns the new job's id.
export mutation post(_: Staff, edit db: State, edit tx: Tx, posting: Posting) -> Int {
  check_plate_date(posting.plates_on, tx.now)
  if posting.sheet.layout.flaw() is some(flaw) { fail calls.invalid(flaw.message) }

  id = db.jobs.size() + 1
  db.jobs.insert(id, Job { posting })
  id
}

// The shop's time zone isn't known, so a date has passed only once it's over everywhere.
fn check_plate_date(plates_on: time.Date, now: Moment) {
  if plates_on < time.date(now - 12h) { fail calls.invalid("That plate date has already passed.") }
}
