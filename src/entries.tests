import server/scenarios
import ./account { joined }
import ./fixtures { card, changing, entering, refusal, with_one_job, withdrawing }
import ./jobs
import ./main { play }

with scenarios

test "a member enters one piece, changes it and withdraws it" {
  play(() => {
    (_, ann) = (with_one_job(), joined("ann"))
    (first, second) = (card("First"), card("Second"))
    ann.send(entering(first))
    expect refusal(ann, entering(second)).starts_with("You already have a piece")
    expect ann.send(Server.jobs.one(1)).my_piece == first

    _ = ann.send(changing(first, second))
    expect ann.send(Server.jobs.one(1)).my_piece == second
    expect refusal(ann, withdrawing(first)).contains("changed since")

    ann.send(withdrawing(second))
    expect ann.send(Server.jobs.one(1)).my_piece is none
  })
}

test "a piece that doesn't suit the sheet is refused, whether it's new or changed" {
  play(() => {
    (_, ann, bo) = (with_one_job(), joined("ann"), joined("bo"))
    bo.send(entering(card()))
    for (piece, reason) in [
      (card(width: 115, height: 194), "the most that fits is 114 × 194 mm"),
      (card(width: 194, height: 114), "only against the grain"),
      (Piece { ..card(), inks: ["Black", "Gold"] }, "doesn't use Gold"),
    ] {
      expect refusal(ann, entering(piece)).contains(reason)
      expect refusal(bo, changing(card(), piece)).contains(reason)
    }

    expect refusal(ann, entering(card(), job_id: 9)) == "There's no such job."
  })
}

test "nobody else can see, change or withdraw a piece, and only an operator can count it" {
  play(() => {
    (operator, ann, bo) = (with_one_job(), joined("ann"), joined("bo"))
    ann.send(entering(card()))
    for other in [copy bo, copy operator] {
      expect other.send(Server.jobs.one(1)).my_piece is none
      changing = changing(card(), card("Mine now"))
      expect refusal(other, changing) == "You have no piece in this draw."
      other.send(withdrawing(card()))
    }

    expect ann.send(Server.jobs.one(1)).my_piece == card()
    expect bo.send(Server.jobs.one(1)).entry_count is none
    expect operator.send(Server.jobs.one(1)).entry_count == 1
  })
}
