// Holds a job's draw. It's decided and saved in one transaction, so nobody can see part of it and
// then back out.
import calls
import random { Rng }
import server/backend { Tx }
import ../share/sheet { Layout }
import ./access
import ./draw { Draw, slips_held }
import ./hat { Entrant }
import ./history
import ./house_rules
import ./landing { Pull }
import ./promises
import ./roles { Role }
import ./state { Job, State }

pub fn hold(edit db: State, tx: Tx, job_id: Int, held_at: Moment, edit rng: Rng) {
  // An operator can always draw an open job that has an entry.
  claim succeeds
    == ((old db).jobs.row(job_id) is some(Job { stage: :open, .. })
      and may_draw(old db, tx, job_id))
  claim if history.is_numbered(old db.jobs) { history.is_numbered(db.jobs) }
  claim if succeeds {
    history.draw_of(job_id, db.jobs) is some(saved) and history.slips_were_earned(saved, db.jobs)
  }

  claim if history.all_slips_were_earned(old db.jobs) { history.all_slips_were_earned(db.jobs) }

  // The hat is emptied once, and what's saved is just what came out, in that order.
  claim hat.pull_all.calls.size <= 1
  claim before hat.pull_all(_, luck) { identical(luck, old rng) }
  claim if succeeds {
    last hat.pull_all returned order
      and history.draw_of(job_id, db.jobs) is some(saved)
      and saved.pulls.map(pull => pull.entrant) == order
  }

  job = access.open_job(db, job_id)
  earlier = history.all_draws(db.jobs)
  pulls = pull_and_land(db, tx, job_id, job.posting.sheet.layout, earlier, edit rng)
  held = Draw { number: earlier.size + 1, held_at, operator_id: tx.user_id, pulls }
  prove history.slips_were_earned(held, db.jobs)
  spec added = held
  db.jobs.put(job_id, Job { ..job, stage: :drawn(held) })
  proof history.the_next_number_stays_in_order(added, job_id, old db.jobs, db.jobs)
  proof history.earned_slips_stay_earned(old db.jobs, db.jobs)
}

spec fn may_draw(db: State, tx: Tx, job_id: Int) -> Bool {
  tx.role >= Role.operator.rank()
    and any member_id: Text { db.entries.row((job_id, member_id)) is not none }
}

fn pull_and_land(
  db: State,
  tx: Tx,
  job_id: Int,
  layout: Layout,
  earlier: [Draw],
  edit rng: Rng,
) -> List<Pull> {
  claim if succeeds {
    house_rules.pulls_each_entry_once(result, db.entries, job_id)
  }

  claim if succeeds { promises.are_all_kept(result, layout) }
  claim if succeeds { draw.slips_follow(earlier, result) }

  entrants = access.unseal(db, tx, job_id).map(((member_id, piece)) => Entrant {
    member_id,
    piece,
    slips: slips_held(earlier, member_id),
  })

  if entrants.is_empty() {
    fail calls.invalid("Nobody has entered, so there's nothing to draw. Wait, or call the job off.")
  }

  order = hat.pull_all(entrants, edit rng)
  proof permutation_distinct(order, entrants, entrant => entrant.member_id)
  proof permutation_has_same_items(order, entrants)
  landing.land_all(order, layout)
}
