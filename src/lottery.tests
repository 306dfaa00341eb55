import server/scenarios { TestClient }
import ./account { joined, signed_in }
import ./fixtures {
  card, changing, draw_seen_by, drawing, entering, poster, posting_job, refusal, with_one_job,
  withdrawing,
}
import ./jobs
import ./main { play }
import ./samples

with scenarios

const already_held = "This job's draw has already been held, and it's final."

test "only an operator starts a draw, once, and then everyone sees it" {
  play(() => {
    (operator, ann, bo) = (with_one_job(), joined("ann"), joined("bo"))
    expect refusal(operator, drawing()).starts_with("Nobody has entered")
    ann.send(entering(card()))
    expect ann.send(drawing()) fails e and e.kind is :forbidden
    operator.send(drawing())
    expect refusal(operator, drawing()) == already_held

    [pull] = draw_seen_by(bo).pulls else panic("there was one entry")
    expect pull.member == "ann" and pull.piece == card() and not pull.is_mine
    expect draw_seen_by(ann).pulls[0].is_mine
    expect bo.send(Server.jobs.board()).is_empty()
  })
}

test "after the draw, nobody can enter, change or withdraw a piece" {
  play(() => {
    (operator, ann) = (with_one_job(), joined("ann"))
    ann.send(entering(card()))
    operator.send(drawing())
    expect refusal(operator, entering(card())) == already_held
    expect refusal(ann, changing(card(), poster())) == already_held
    expect refusal(ann, withdrawing(card())) == already_held
  })
}

test "each loss adds a slip to the next draw, and a win spends them" {
  play(() => {
    operator = signed_in("admin")
    members = ["ann", "bo", "cy"].map(name => joined(name))
    for id in 1..=6 {
      _ = operator.send(posting_job())
      for member in members { member.send(entering(poster(), job_id: id)) }
    }

    // All were entered before any was drawn, and they're drawn out of order.
    var owed = Map<Text, Int>()
    for id in [4, 1, 6, 2, 5, 3] {
      operator.send(drawing(id))
      for turn, pull in draw_seen_by(operator, id).pulls {
        expect pull.slips == (owed.get(pull.member) else 1)
        expect (pull.fate is :won(_)) == (turn == 0)
        owed[pull.member] = if turn == 0 { 1 } else { pull.slips + 1 }
      }
    }
  })
}

test "the same entries and slips don't always come out in the same order" {
  play(() => {
    (operator, ann) = (signed_in("admin"), joined("ann"))
    var came_first = Set<Text>()
    for id in 1..=24 {
      _ = operator.send(posting_job())
      ann.send(entering(card(), job_id: id))
      operator.send(entering(card(), job_id: id))
      operator.send(drawing(id))
      came_first.add(draw_seen_by(ann, id).pulls[0].member)
    }

    expect came_first.size == 2
  })
}

// The sample members have the same ids, pieces and slips on every server.
fn order_on_a_new_server() -> List<Text> {
  var order = List<Text>()
  play(() => {
    operator = signed_in("admin")
    operator.send(Server.samples.load())
    job = operator.send(Server.jobs.board())[0]
    operator.send(drawing(job.id, seen: job.posting))
    order = draw_seen_by(operator, job.id).pulls.map(pull => pull.member)
  })

  order
}

test "rehearsing a draw on another server doesn't show how it will come out" {
  expect order_on_a_new_server() != order_on_a_new_server()
}
