// Who has how many slips, and why. All of it follows from draws that every member can see.
import fields
import server/backend { User }
import ../share/piece { Piece }
import ./access
import ./draw { slips_held }
import ./history { Jobs }
import ./state { State }

pub data Standing { place: Int, member: Text, won: Int, lost: Int, slips: Int }

pub Standing is fields.Fields

pub type Fate = won | no_room | no_clean_cut | called_off
pub data PastEntry { key job_id: Int, job_title: Text, piece_title: Text, fate: Fate }

const past_entries_shown = 5

export query mine(user: User, db: State) -> Int { slips_held(history.all_draws(db.jobs), user.id) }

// Gives those with the most slips first.
export query ledger(_: User, db: State) -> List<Standing> {
  draws = history.all_draws(db.jobs)
  var standings = db.names.all().to_list().map(((id, name)) => Standing {
    place: 0,
    member: name,
    won: draws.count(held => held.outcome(id) is :won),
    lost: draws.count(held => held.outcome(id) is :lost),
    slips: slips_held(draws, id),
  })

  standings.sort_by(standing => (-standing.slips, standing.member.lower_ascii()))
  for i in 0..standings.size { standings[i].place = i + 1 }
  standings
}

// Gives what became of the user's pieces in their five latest draws, the latest first. Then come
// the called-off jobs among the five newest of theirs that have ended, the newest first.
export query my_past_entries(user: User, db: State) -> List<PastEntry> {
  own_pieces = db.jobs.all().reversed().keys().map(id => (id, access.own_piece(db, user, id)))
  fates_of(own_pieces, user.id, db.jobs)
}

// This isn't given the entries, so privacy.stet needn't look inside its loop.
fn fates_of(pieces: [(Int, Piece?)], member_id: Str, jobs: Jobs) -> List<PastEntry> {
  var drawn = List<(Int, PastEntry)>(), called_off = List<PastEntry>()
  for (job_id, entered) in pieces {
    piece = entered else continue
    job = jobs.get(job_id) else panic("these are the jobs' own ids")
    fate: Fate = match job.stage {
      :open => continue
      :drawn(held) if held.outcome(member_id) is :won => :won
      :drawn(held) => if held.had_no_clean_cut(member_id) { :no_clean_cut } else { :no_room }
      :called_off => :called_off
    }

    entry = PastEntry { job_id, job_title: job.posting.title, piece_title: piece.title, fate }
    if job.stage is :drawn(held) {
      drawn.push((held.number, entry))
    } else if drawn.size + called_off.size < past_entries_shown {
      called_off.push(entry)
    }
  }

  drawn.sort_by(((number, _)) => -number)
  drawn.truncate(past_entries_shown)
  drawn.map(((_, entry)) => entry) + called_off
}
