// A draw as it's recorded, and the slips that follow from the record.
import ./hat { Slips }
import ./landing { Pull }

// `number` counts the draws from 1, and is the draw's page in the sample book.
pub data Draw { number: Int, held_at: Moment, operator_id: Text, pulls: List<Pull> }

pub type Outcome = won | lost | sat_out

pub fn Draw.outcome(self, member_id: Str) -> Outcome {
  claim match result {
    :won => any pull in @pulls {
      pull.entrant.member_id == member_id and pull.spot is not none
    }
    :lost => any pull in @pulls { pull.entrant.member_id == member_id and pull.spot is none }
    :sat_out => every pull in @pulls { pull.entrant.member_id != member_id }
  }

  theirs = @pulls.first_where(pull => pull.entrant.member_id == member_id) else return :sat_out
  if theirs.spot is none { :lost } else { :won }
}

pub fn Draw.had_no_clean_cut(self, member_id: Str) -> Bool {
  @pulls.any(pull => pull.entrant.member_id == member_id and pull.no_clean_cut)
}

// Slips aren't saved, so nobody can hand them out. They're counted from the draws, oldest first.
pub fn slips_held(history: [Draw], member_id: Str) -> Slips {
  claim result == slips_owed(history, member_id)

  var slips: Slips = 1
  for draw in history {
    match draw.outcome(member_id) {
      :won => slips = 1
      :lost => slips += 1
      :sat_out => {}
    }
  }

  slips
}

spec fn slips_owed(history: [Draw], member_id: Str) -> Int {
  // Nobody is shut out, and nobody has an extra slip that they didn't lose a draw for.
  claim 1 <= result <= 1 + history.count(draw => draw.outcome(member_id) is :lost)

  latest = history.last() else return 1
  before = slips_owed(history[..history.size - 1], member_id)
  match latest.outcome(member_id) {
    :won => 1
    :lost => before + 1
    :sat_out => before
  }
}

// Whether everyone in a draw had just the slips that the earlier draws left them.
pub fn has_slips_from(earlier: [Draw], pulls: [Pull]) -> Bool {
  claim result == slips_follow(earlier, pulls)

  for Pull { entrant, .. } in pulls {
    if entrant.slips != slips_held(earlier, entrant.member_id) { return false }
  }

  true
}

pub spec fn slips_follow(earlier: [Draw], pulls: [Pull]) -> Bool {
  every pull in pulls {
    pull.entrant.slips == slips_owed(earlier, pull.entrant.member_id)
  }
}
