// Fills an empty app with samples. Their entries and draws go through the same code as real ones.
import calls
import random { Rng }
import time
import server/backend { Staff, Tx }
import ../share/piece { Piece }
import ../share/posting { Posting }
import ../share/sheet { Inks, Sheet }
import ./entries
import ./history
import ./house_rules { sample_prefix }
import ./lottery
import ./names
import ./press
import ./sample_data { Design, Member }
import ./state { State }

export mutation load(_: Staff, edit db: State, edit tx: Tx) {
  // Once there's a job to have entered, this does nothing, so it can't unseal a real entry.
  claim if (old db).jobs.count_in(:all) > 0 { fails and identical(db, old db) }

  if db.jobs.size() > 0 {
    fail calls.invalid("The samples can only be loaded before any job has been posted.")
  }

  for member in Member.all {
    invariant house_rules.all_new_names_stand_out(old db, db)

    names.give(edit db.names, id_of(member), member.full_name)
  }

  // The seed is fixed, so that everyone who tries the app sees the same book.
  var rng = random.new(3)
  for sample in sample_data.jobs {
    invariant house_rules.new_pieces_suit(old db, db)
    invariant house_rules.all_draws_keep_their_promises(db)
      and house_rules.all_draws_are_complete(db)
    invariant if history.is_numbered(old db.jobs) { history.is_numbered(db.jobs) }
    invariant history.all_slips_were_earned(db.jobs)

    plates_at = tx.now + 24h * sample.plates_in
    posting = Posting {
      title: sample.title,
      note: sample.note,
      run_length: sample.run_length,
      plates_on: time.date(plates_at),
      sheet: sample.sheet,
    }

    id = press.add_job(edit db, posting)
    for (member, piece) in pieces_for(sample.sheet, edit rng) {
      invariant house_rules.new_pieces_suit(old db, db) and house_rules.all_draws_are_complete(db)

      entries.put(edit db, id, id_of(member), piece)
    }

    if sample.plates_in < 0 { lottery.hold(edit db, tx, id, plates_at, edit rng) }
  }
}

fn id_of(member: Member) -> Text { "{sample_prefix}{member.name}" }

fn pieces_for(sheet: Sheet, edit rng: Rng) -> List<(Member, Piece)> {
  var pieces = List<(Member, Piece)>()
  designs = rng.sample(Design.all, Member.all.size)
  for position, member in Member.all {
    design = designs[position]
    ink_count = 1 + rng.below(2)
    inks =
      Inks.of(rng.sample(sheet.inks, ink_count)) else panic("these are some of the sheet's inks")
    piece = Piece {
      title: design.title,
      width: design.width,
      height: design.height,
      inks,
      may_turn: design.may_turn,
    }

    if piece.objection(sheet, size_limit: none) is none { pieces.push((member, piece)) }
  }

  pieces
}
