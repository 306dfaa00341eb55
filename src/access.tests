import server/access_test { Customer }
import server/scenarios { TestClient, anonymous }
import server/two_worlds
import ../share/piece { Piece }
import ../share/posting { Posting }
import ./account { joined, signed_in }
import ./fixtures {
  calling_off, card, changing, correcting, cover_job, drawing, entering, limit, posting_job,
  with_one_job, withdrawing,
}
import ./main { play }
import ./people { invited }
import ./samples

// This fails if a user can see or change what's another's, or use what's only for staff. It finds
// each export by itself. What the app is meant to share is listed here.
test "each route keeps users apart" with scenarios {
  set_time_limit(5m)
  access_test.run(play_with_two_jobs, set_up_users, [
    :shared("/_calls/account/join"),
    :shared("/_calls/reset/*"),
    :shared("/_calls/jobs/*"),
    :shared("/_calls/book/*"),
    :shared("/_calls/slips/ledger"),

    // A job is everyone's, and each of these reaches only the caller's own entry for it.
    :shared_input("POST /_calls/entries/enter", "job_id"),
    :shared_input("POST /_calls/entries/change", "job_id"),
    :shared_input("POST /_calls/entries/withdraw", "job_id"),
  ])
}

// The test above lets a `:shared` route send anything. The rest each play a scene twice,
// changing only a secret, and fail if any route then sends an outsider something different.
test "only staff can tell what a member's email address is" with scenarios {
  set_time_limit(5m)
  two_worlds.run(play, worlds => {
    (admin, (bo, _)) = (signed_in("admin"), invited("bo"))
    _ = worlds.secretly_either(
      owner: admin,
      outsiders: [bo, anonymous()],
      () => admin.post_call(Server.people.invite("Ann", "ann@example.com", :member)),
      () => admin.post_call(Server.people.invite("Ann", "amy@example.com", :member)),
    )
    try_everything(bo)
  })
}

test "a member can't tell whether another has entered" with scenarios {
  set_time_limit(5m)
  two_worlds.run(play, worlds => {
    (_, ann, bo) = (with_one_job(), joined("ann"), joined("bo"))
    _ = worlds.secretly(
      owner: ann,
      outsiders: [bo, anonymous()],
      () => ann.post_call(entering(card("Secret", 114, 194))),
    )
    try_everything(bo)
  })
}

test "until the draw, not even an operator can tell what a member has entered" with scenarios {
  set_time_limit(5m)
  two_worlds.run(
    play,
    worlds => {
      (operator, ann) = (with_one_job(), joined("ann"))
      _ = worlds.secretly_either(
        owner: ann,
        outsiders: [operator],
        () => ann.post_call(entering(card("Large", 114, 194))),
        () => ann.post_call(entering(card("Small", 20, 20))),
      )
      try_everything(operator)
    },
    except: ["POST /_calls/press/start_draw"],
  )
}

test "an operator can't tell a piece's size by setting a limit" with scenarios {
  set_time_limit(5m)
  two_worlds.run(
    play,
    worlds => {
      (operator, ann) = (with_one_job(), joined("ann"))
      _ = worlds.secretly_either(
        owner: ann,
        outsiders: [operator],
        () => ann.post_call(entering(card("Card", 114, 194))),
        () => ann.post_call(entering(card("Card", 20, 20))),
      )
      try_everything(operator)
      limited = Posting { ..cover_job(), size_limit: limit(60, 90) }
      expect operator.post_call(correcting(cover_job(), limited)).status() == 200
    },
    except: ["POST /_calls/press/start_draw"],
  )
}

test "an operator can't tell who entered a job that she called off, even by drawing another"
    with scenarios {
  set_time_limit(5m)
  two_worlds.run(play, worlds => {
    (operator, ann, bo) = (with_one_job(), joined("ann"), joined("bo"))
    _ = worlds.secretly_either(
      owner: ann,
      outsiders: [operator],
      () => ann.post_call(entering(card("Large", 114, 194))),
      () => bo.post_call(entering(card("Small", 20, 20))),
    )
    operator.send(calling_off(entry_count: 1))
    _ = operator.send(posting_job())
    operator.send(entering(card(), job_id: 2))
    _ = operator.send(changing(card(), card("Tag"), job_id: 2))
    try_everything(operator)
  })
}

test "until the draw, not even an operator can tell who has entered" with scenarios {
  set_time_limit(5m)
  two_worlds.run(
    play,
    worlds => {
      (operator, ann, bo) = (with_one_job(), joined("ann"), joined("bo"))
      _ = worlds.secretly_either(
        owner: ann,
        outsiders: [operator],
        () => ann.post_call(entering(card())),
        () => bo.post_call(entering(card())),
      )
      try_everything(operator)
    },
    except: ["POST /_calls/press/start_draw"],
  )
}

// Sends the writes whose arguments `two_worlds` can't make up.
fn try_everything(outsider: TestClient) {
  _ = outsider.post_call(entering(card()))
  _ = outsider.post_call(changing(card(), card("Tag")))
  _ = outsider.post_call(withdrawing(card("Tag")))
  _ = outsider.post_call(posting_job())
  _ = outsider.post_call(correcting(cover_job(), cover_job(), job_id: 2))
  _ = outsider.post_call(drawing(job_id: 2))
  _ = outsider.post_call(calling_off(job_id: 2))
  _ = outsider.post_call(Server.samples.load())
}

// List what a lower role may use after `except`, so that a route that's added later is refused too.
const only_for_admins = """
  /_calls/people/* except /_calls/people/list /_calls/people/invite /_calls/people/withdraw
  /_calls/people/set_disabled
  """

// This is called for each of two users, on one server. If the test can't make an export work, it
// prints a line to add here, and a release waits for that.
fn set_up_users(name: Str) -> Customer {
  (user, signed_out, admin) = (joined(name), joined("old-{name}"), signed_in("admin"))
  expect signed_out.post("/_calls/sign_out", "").status() == 204
  ((clerk, _), (leaver, leaver_id)) =
    (invited("clerk-{name}", :operator), invited("left-{name}", :operator))
  enter_a_piece(user)
  enter_a_job_thats_called_off(admin, user, name)
  Customer {
    people: [user],
    staff: [copy admin, copy clerk],  // They may see every user's data.
    staff_only: ["/_calls/people/*", "/_calls/press/*", "/_calls/samples/*"],
    refused: [(signed_out, "/_calls/account/my_name"), (clerk, only_for_admins)],
    leavers: [(leaver, admin.new_call(Server.people.set_disabled(leaver_id, true)))],
  }
}

// Both users enter the same two jobs, so each has the other's entry within reach.
fn play_with_two_jobs(scene: fn()) {
  play(() => {
    _ = with_one_job().send(posting_job())
    scene()
  })
}

fn enter_a_piece(member: TestClient) {
  (kept, withdrawn) = (1, 2)
  piece = Piece { ..card(), inks: ["Black", "Warm Red"] }
  member.send(entering(piece, job_id: kept))
  _ = member.send(changing(piece, piece, job_id: kept))

  member.send(entering(piece, job_id: withdrawn))
  member.send(withdrawing(piece, job_id: withdrawn))
}

// Its entries are never unsealed, so nobody else may see this title.
fn enter_a_job_thats_called_off(operator: TestClient, member: TestClient, name: Str) {
  id = operator.send(posting_job())
  member.send(entering(card("Card by {name}"), job_id: id))
  operator.send(calling_off(id, entry_count: 1))
}
