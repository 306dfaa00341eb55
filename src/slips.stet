// Who has how many slips, and why. All of it follows from draws that every member can see.
import fields
import server/backend { User }
import ../share/fate { Fate }
import ../share/piece { Piece }
import ./access
import ./draw { slips_held }
import ./history { Jobs }
import ./state { State }

pub data Standing { place: Int, member: Text, won: Int, lost: Int, slips: Int }

pub Standing is fields.Fields

// A piece has no fate if its job was called off.
pub data PastEntry { key job_id: Int, job_title: Text, piece_title: Text, fate: Fate? }

const past_entries_shown = 5

export query mine(user: User, db: State) -> Int { slips_held(history.all_draws(db.jobs), user.id) }

// Gives those with the most slips first.
export query ledger(_: User, db: State) -> List<Standing> {
  draws = history.all_draws(db.jobs)
  var standings = db.names.all().to_list().map(((id, name)) => Standing {
    place: 0,
    member: name,
    won: draws.count(held => held.fate_of(id) is some(:won(_))),
    lost: draws.count(held => held.fate_of(id) is some(:no_room | :no_clean_cut)),
    slips: slips_held(draws, id),
  })

  standings.sort_by(standing => (-standing.slips, standing.member.lower_ascii()))
  for i in 0..standings.size { standings[i].place = i + 1 }
  standings
}

// Gives what became of the user's pieces in their five latest draws, the latest first. Then come
// the called-off jobs among the five newest of theirs that have ended, the newest first.
export query my_past_entries(user: User, db: State) -> List<PastEntry> {
  own_pieces = db.jobs.all().keys().map(id => (id, access.own_piece(db, user, id)))
  past_entries(own_pieces, user.id, db.jobs)
}

// This isn't given the entries, so privacy.stet needn't look inside it.
fn past_entries(pieces: [(Int, Piece?)], member_id: Str, jobs: Jobs) -> List<PastEntry> {
  ended = pieces.filter_map(((job_id, piece)) => ended_entry(job_id, try piece, member_id, jobs))
  latest_drawn(ended) + newest_called_off(ended)
}

// An entry whose job has been drawn or called off.
data Ended { entry: PastEntry, draw_number: Int? }

fn ended_entry(job_id: Int, piece: Piece, member_id: Str, jobs: Jobs) -> Ended? {
  job = jobs.get(job_id) else panic("these are the jobs' own ids")
  (fate, draw_number): (Fate?, Int?) = match job.stage {
    :open => return none
    :drawn(held) => (held.fate_of(member_id) else panic("every entry is drawn"), held.number)
    :called_off => (none, none)
  }

  entry = PastEntry { job_id, job_title: job.posting.title, piece_title: piece.title, fate }
  Ended { entry, draw_number }
}

fn latest_drawn(ended: [Ended]) -> List<PastEntry> {
  var drawn = ended.filter_map(it => it.draw_number.map(number => (number, copy it.entry)))
  drawn.sort_by(((number, _)) => -number)
  drawn.truncate(past_entries_shown)
  drawn.map(((_, entry)) => entry)
}

fn newest_called_off(ended: [Ended]) -> List<PastEntry> {
  var newest = ended.sorted_by(it => -it.entry.job_id)
  newest.truncate(past_entries_shown)
  newest.filter(it => it.draw_number is none).map(it => it.entry)
}
