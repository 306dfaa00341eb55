// The saved draws as one sequence, which is what slips are counted from.
import server/store
import ./draw { Draw }
import ./state { Job, JobIndexes, State }

pub type Jobs = store.Table<Int, Job, store.InMemory, JobIndexes>

// Gives every draw, oldest first.
pub fn all_draws(jobs: Jobs) -> List<Draw> {
  claim is_start_of(result, jobs)
  claim if is_numbered(jobs) { is_numbered_to(result.size, jobs) }

  var draws = List<Draw>()
  while numbered(draws.size + 1, jobs) is some(held) {
    invariant is_start_of(draws, jobs)

    draws.push(held)
  }

  prove every number in 1..=draws.size { is_taken(number, jobs) } by {
    prove draws[number - 1].number == number
  }

  prove every last: Int {
    if is_numbered_to(last, jobs) { last == draws.size }
  } by {
    prove draws.size == 0 or is_taken(draws.size, jobs)
  }

  draws
}

fn numbered(number: Int, jobs: Jobs) -> Draw? {
  claim (result is not none) == is_taken(number, jobs)
  claim if result is some(held) { held.number == number and is_saved(held, jobs) }

  [Job { stage: :drawn(held), .. }, ..] =
    jobs.all_with_key(it => it.drawn, number).values() else return none
  held
}

// The store runs this whenever a draw is saved.
pub fn has_no_gap_or_repeat(jobs: Jobs) -> Bool {
  claim result == is_numbered(jobs)

  draws = all_draws(jobs)
  prove every number in 1..=draws.size { is_taken(number, jobs) } by {
    prove draws[number - 1].number == number
  }

  is_each_in_place = jobs.keys_in(:all).all(id => is_in_place(id, draws.size, jobs))
  prove is_each_in_place == every id: Int { has_own_number(id, draws.size, jobs) }
  prove is_each_in_place == is_numbered_to(draws.size, jobs)
  is_each_in_place
}

fn is_in_place(id: Int, last: Int, jobs: Jobs) -> Bool {
  claim result == has_own_number(id, last, jobs)

  some(Job { stage: :drawn(held), .. }) = jobs.get(id) else return true
  1 <= held.number <= last
    and jobs.all_with_key(it => it.drawn, held.number).keys().all(other => other == id)
}

// The store runs this on every draw before it's saved.
pub fn has_right_slips(held: Draw, jobs: Jobs) -> Bool {
  claim if is_numbered(jobs) and is_saved(held, jobs) { result == slips_were_earned(held, jobs) }

  var earlier = all_draws(jobs)

  // A wrong number is for `has_no_gap_or_repeat` to refuse.
  if not (1 <= held.number <= earlier.size) { return true }
  earlier.truncate(held.number - 1)
  prove every other: List<Draw> {
    if is_numbered(jobs) and is_start_of(other, jobs) and other.size == earlier.size {
      identical(other, earlier)
    }
  } by {
    has_one_start(other, earlier, jobs)
  }

  draw.has_slips_from(earlier, held.pulls)
}

// ## What it means for the draws to be in order

pub spec fn draw_of(id: Int, jobs: Jobs) -> Draw? {
  if jobs.row(id) is some(Job { stage: :drawn(held), .. }) { held } else { none }
}

spec fn is_taken(number: Int, jobs: Jobs) -> Bool {
  any id: Int { draw_of(id, jobs) is some(held) and held.number == number }
}

// The draws have the numbers from 1 to `last`, once each.
pub spec fn is_numbered_to(last: Int, jobs: Jobs) -> Bool {
  has_no_gap = every number in 1..=last { is_taken(number, jobs) }
  last >= 0 and has_no_gap and every id: Int { has_own_number(id, last, jobs) }
}

spec fn has_own_number(id: Int, last: Int, jobs: Jobs) -> Bool {
  held = draw_of(id, jobs) else return true
  is_unique = every other: Int { other == id or draw_of(other, jobs)?.number != held.number }
  1 <= held.number <= last and is_unique
}

pub spec fn is_numbered(jobs: Jobs) -> Bool {
  opaque

  any last: Int { is_numbered_to(last, jobs) }
}

pub proof fn a_new_app_is_numbered() {
  claim is_numbered(State {}.jobs)

  prove is_numbered_to(0, State {}.jobs)
}

// These are saved draws, from number 1 onward.
pub spec fn is_start_of(draws: [Draw], jobs: Jobs) -> Bool {
  every i, held in draws { held.number == i + 1 and is_saved(held, jobs) }
}

spec fn is_saved(held: Draw, jobs: Jobs) -> Bool {
  any id: Int { identical(draw_of(id, jobs), some(held)) }
}

proof fn has_one_start(a: [Draw], b: [Draw], jobs: Jobs) {
  require is_numbered(jobs) and is_start_of(a, jobs) and is_start_of(b, jobs) and a.size == b.size
  claim identical(a, b)

  prove every i in 0..a.size { identical(a[i], b[i]) }
}

// This draw's slips follow from all of the saved draws that have a lower number, in order.
pub spec fn slips_were_earned(held: Draw, jobs: Jobs) -> Bool {
  opaque
  any earlier: List<Draw> {
    is_start_of(earlier, jobs)
      and earlier.size == held.number - 1
      and draw.slips_follow(earlier, held.pulls)
  }
}

pub spec fn all_slips_were_earned(jobs: Jobs) -> Bool {
  every id: Int {
    if draw_of(id, jobs) is some(held) { slips_were_earned(held, jobs) }
  }
}

// ## What stays true as the jobs change

pub proof fn same_numbers_stay_in_order(before: Jobs, after: Jobs) {
  spec are_same = every id: Int { draw_of(id, before)?.number == draw_of(id, after)?.number }
  claim if are_same and is_numbered(before) { is_numbered(after) }

  prove every last: Int {
    if are_same and is_numbered_to(last, before) { is_numbered_to(last, after) }
  }
}

pub spec fn adds(held: Draw, job_id: Int, before: Jobs, after: Jobs) -> Bool {
  draw_of(job_id, before) is none
    and identical(draw_of(job_id, after), some(held))
    and every id: Int {
      id == job_id or identical(draw_of(id, before), draw_of(id, after))
    }
}

pub proof fn the_next_number_stays_in_order(held: Draw, job_id: Int, before: Jobs, after: Jobs) {
  require adds(held, job_id, before, after)
  claim if is_numbered_to(held.number - 1, before) { is_numbered(after) }

  prove if is_numbered_to(held.number - 1, before) { is_numbered_to(held.number, after) }
}

pub proof fn earned_slips_stay_earned(before: Jobs, after: Jobs) {
  require every id: Int {
    draw_of(id, before) is none or identical(draw_of(id, before), draw_of(id, after))
  }

  claim every held: Draw {
    if slips_were_earned(held, before) { slips_were_earned(held, after) }
  }

  prove every draws: List<Draw> {
    if is_start_of(draws, before) { is_start_of(draws, after) }
  }
}
