// A draw as it's recorded, and the slips that follow from the record.
import ../share/fate { Fate }
import ./hat { Slips }
import ./landing { Pull }

// `number` counts the draws from 1, and is the draw's page in the sample book.
pub data Draw { number: Int, held_at: Moment, operator_id: Text, pulls: List<Pull> }

// Returns none if the member sat this draw out.
pub fn Draw.fate_of(self, member_id: Str) -> Fate? {
  claim match result {
    some(:won(_)) => any pull in @pulls {
      pull.entrant.member_id == member_id and pull.spot is not none
    }
    some(:no_room | :no_clean_cut) => any pull in @pulls {
      pull.entrant.member_id == member_id and pull.spot is none
    }
    none => every pull in @pulls { pull.entrant.member_id != member_id }
  }

  theirs = try @pulls.first_where(pull => pull.entrant.member_id == member_id)
  theirs.fate()
}

// Slips aren't saved, so nobody can hand them out. They're counted from the draws, oldest first.
pub fn slips_held(history: [Draw], member_id: Str) -> Slips {
  claim result == slips_owed(history, member_id)

  var slips: Slips = 1
  for draw in history {
    match draw.fate_of(member_id) {
      some(:won(_)) => slips = 1
      some(:no_room | :no_clean_cut) => slips += 1
      none => {}
    }
  }

  slips
}

spec fn slips_owed(history: [Draw], member_id: Str) -> Int {
  // Nobody is shut out, and nobody has an extra slip that they didn't lose a draw for.
  spec losses = history.count(draw => draw.fate_of(member_id) is some(:no_room | :no_clean_cut))
  claim 1 <= result <= 1 + losses

  latest = history.last() else return 1
  before = slips_owed(history[..history.size - 1], member_id)
  match latest.fate_of(member_id) {
    some(:won(_)) => 1
    some(:no_room | :no_clean_cut) => before + 1
    none => before
  }
}

// Whether everyone in a draw had just the slips that the earlier draws left them.
pub fn has_slips_from(earlier: [Draw], pulls: [Pull]) -> Bool {
  claim result == slips_follow(earlier, pulls)

  for Pull { entrant, .. } in pulls {
    if entrant.slips != slips_held(earlier, entrant.member_id) { return false }
  }

  true
}

pub spec fn slips_follow(earlier: [Draw], pulls: [Pull]) -> Bool {
  every pull in pulls {
    pull.entrant.slips == slips_owed(earlier, pull.entrant.member_id)
  }
}
