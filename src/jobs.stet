// The jobs, as each person may see them.
import server/backend { User }
import ../share/fate { Fate }
import ../share/piece { Piece }
import ../share/posting { Posting }
import ./access
import ./account
import ./draw { Draw }
import ./state { Job, State }

pub data ShownPull { member: Text, is_mine: Bool, piece: Piece, slips: Int, fate: Fate }
pub data ShownDraw { number: Int, held_at: Moment, operator: Text, pulls: List<ShownPull> }
pub type ShownStage = open | drawn(ShownDraw) | called_off

pub data ShownJob {
  key id: Int,
  posting: Posting,
  stage: ShownStage,
  my_piece: Piece?,
  entry_count: Int?,  // This is none for all but an operator.
}

fn shown(db: State, user: User, id: Int, job: Job) -> ShownJob {
  ShownJob {
    id,
    posting: job.posting,
    stage: match job.stage {
      :open => :open
      :drawn(held) => :drawn(shown_draw(db, user, held))
      :called_off => :called_off
    },
    my_piece: access.own_piece(db, user, id),
    entry_count: access.entry_count(db, user, id),
  }
}

pub fn shown_draw(db: State, user: User, held: Draw) -> ShownDraw {
  pulls = held.pulls.map(pull => ShownPull {
    member: account.name_of(db, pull.entrant.member_id),
    is_mine: pull.entrant.member_id == user.id,
    piece: pull.entrant.piece,
    slips: pull.entrant.slips,
    fate: pull.fate(),
  })

  ShownDraw {
    number: held.number,
    held_at: held.held_at,
    operator: account.name_of(db, held.operator_id),
    pulls,
  }
}

// Gives the open jobs, with the one whose plates are due soonest first.
export query board(user: User, db: State) -> List<ShownJob> {
  db.jobs.all_by(it => it.open).to_list().map(((id, job)) => shown(db, user, id, job))
}

export query one(user: User, db: State, id: Int) -> ShownJob {
  shown(db, user, id, access.job(db, id))
}

export query may_load_samples(user: User, db: State) -> Bool {
  access.is_operator(user) and db.jobs.size() == 0
}
