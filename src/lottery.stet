// Holds a job's draw. It's decided and saved in one transaction, so nobody can see part of it and
// then back out.
import calls
import random { Rng }
import server/backend { Tx }
import ./access
import ./draw { Draw, slips_held }
import ./hat { Entrant }
import ./landing
import ./state { Job, State }

pub fn hold(edit db: State, tx: Tx, job_id: Int, held_at: Moment, edit rng: Rng) {
  job = access.open_job(db, job_id)
  history = db.history()
  entrants = access.unseal(db, tx, job_id).map(((member_id, piece)) => Entrant {
    member_id,
    piece,
    slips: slips_held(history, member_id),
  })

  if entrants.is_empty() {
    fail calls.invalid("Nobody has entered, so there's nothing to draw. Wait, or call the job off.")
  }

  pulls = landing.land_all(hat.pull_all(entrants, edit rng), job.posting.sheet.layout)
  held = Draw { number: history.size + 1, held_at, operator_id: tx.user_id, pulls }
  db.jobs.put(job_id, Job { ..job, stage: :drawn(held) })
}
