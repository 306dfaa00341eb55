// What only an operator does. An export that takes `Staff` refuses everyone else.
import calls { Edit, Seen }
import random
import time
import server/backend { After, Staff, Tx }
import ../share/piece { SizeLimit }
import ../share/posting { Posting }
import ../share/sheet { Layout }
import ./access
import ./history
import ./lottery
import ./sample_data
import ./state { Job, State }

// A new job's form begins with the last one's measurements, since the press is the same.
export query usual_layout(_: Staff, db: State) -> Layout {
  db.jobs.get(db.jobs.size())?.posting.sheet.layout else sample_data.strip_beside
}

// Returns the new job's id.
export mutation post(_: Staff, edit db: State, edit tx: Tx, posting: Posting) -> Int {
  check_plate_date(posting.plates_on, tx.now)
  add_job(edit db, posting)
}

pub fn add_job(edit db: State, posting: Posting) -> Int {
  claim if history.is_numbered(old db.jobs) { history.is_numbered(db.jobs) }
  claim if history.all_slips_were_earned(old db.jobs) { history.all_slips_were_earned(db.jobs) }

  check_layout(posting.sheet.layout)
  id = db.jobs.size() + 1
  db.jobs.insert(id, Job { posting })
  proof history.same_numbers_stay_in_order(old db.jobs, db.jobs)
  proof history.earned_slips_stay_earned(old db.jobs, db.jobs)
  id
}

pub data Correctable { posting: Posting, is_sheet_fixed: Bool }

export query to_correct(_: Staff, db: State, id: Int) -> Correctable {
  Correctable {
    posting: access.open_job(db, id).posting,
    is_sheet_fixed: db.entries.count_under(id) > 0,
  }
}

export mutation correct(
  _: Staff,
  edit db: State,
  edit tx: Tx,
  id: Int,
  edited: Edit<Posting>,
) -> Posting {
  // Any limit can be set or cleared on an open job, whatever has been entered.
  claim every size_limit: SizeLimit? {
    if (old db).jobs.row(id) is some(Job { posting: was, stage: :open })
        and was.sheet.layout.flaw() is none
        and identical(edited, Edit.of(was, Posting { ..was, size_limit })) {
      succeeds and db.jobs.row(id) == Job { posting: Posting { ..was, size_limit } }
    }
  }

  // Nobody loses their place in the draw to a correction.
  claim identical(db.entries, old db.entries)

  saved = access.open_job(db, id).posting
  posting = edited.over(saved)
  if posting.run_length < saved.run_length and db.entries.count_under(id) > 0 {
    fail calls.invalid(
      "Someone has entered, so the run can't be shortened. Call the job off and post it again."
    )
  }

  if posting.sheet != saved.sheet and db.entries.count_under(id) > 0 {
    fail calls.invalid(
      "Someone has entered, so the paper, inks and measurements can't change. Call the job off and post it again."
    )
  }

  if posting.plates_on != saved.plates_on { check_plate_date(posting.plates_on, tx.now) }
  check_layout(posting.sheet.layout)
  db.jobs.put(id, Job { posting })
  posting
}

// All that an operator weighs before she calls a job off.
pub data Stakes { posting: Posting, entry_count: Int }

export mutation call_off(_: Staff, edit db: State, id: Int, seen: Seen<Stakes>) {
  // Nobody loses their draw unless she knew which job it was, and how many were in it.
  claim if succeeds {
    (old db).jobs.row(id)?.posting == seen.value.posting
      and (old db).entries.count_under(id) == seen.value.entry_count
  }

  job = access.open_job(db, id)
  seen.check_unchanged(Stakes { posting: job.posting, entry_count: db.entries.count_under(id) })
  db.jobs.put(id, Job { ..job, stage: :called_off })
}

// The seed comes from the server, and is neither shown nor saved.
export mutation start_draw(_: Staff, id: Int, seen: Seen<Posting>) -> After<DrawOrder, ()> {
  claim succeeds
    and last Random.bytes returned bytes
    and identical(result, After<DrawOrder, ()>(DrawOrder { id, seen, seed: bytes.load_le64(0) }))

  After(DrawOrder { id, seen, seed: Random.bytes(8).load_le64(0) })
}

data DrawOrder { id: Int, seen: Seen<Posting>, seed: u64 }

DrawOrder is backend.Change {
  fn save(self, _: Staff, edit db: State, edit tx: Tx) {
    claim before lottery.hold(_, _, _, _, luck) { identical(luck, random.new(@seed)) }

    @seen.check_unchanged(access.open_job(db, @id).posting)
    var rng = random.new(@seed)
    lottery.hold(edit db, tx, @id, tx.now, edit rng)
  }
}

fn check_layout(layout: Layout) {
  if layout.flaw() is some(flaw) { fail calls.invalid(flaw.message) }
}

// The shop's time zone isn't known, so a date has passed only once it's over everywhere.
fn check_plate_date(plates_on: time.Date, now: Moment) {
  if plates_on < time.date(now - 12h) { fail calls.invalid("That plate date has already passed.") }
}
