// Members can be told apart by their names.
import calls { Edit, ExportCall }
import tasks
import test_tabs { css }
import server/scenarios { TestClient, anonymous, checkpoint, start, wait }
import ../account { UserName, joined, mailed_code, signed_in }
import ../fixtures { black_job, card, draw_seen_by, drawing, entering, refusal, with_one_job }
import ../jobs
import ../main { play }
import ../people { invited }
import ../reset
import ../samples
import ../slips
import ./helpers { play_on_saved, table_rows, with_new_password }

with scenarios

const taken = "Someone already has that name."
const blank = "Enter a name of up to 100 characters."

fn renaming(member: TestClient, name: UserName) -> ExportCall<UserName> {
  Server.account.rename(Edit.of(member.send(Server.account.my_name()), name))
}

fn rename(member: TestClient, name: UserName) {
  _ = member.send(renaming(member, name))
  expect member.send(Server.account.my_name()) == name
}

fn inviting(name: UserName, mailbox: Str) -> ExportCall<()> {
  Server.people.invite(name, "{mailbox}@example.com", :member)
}

fn all_names(member: TestClient) -> List<Text> {
  member.send(Server.slips.ledger()).map(standing => standing.member).sorted()
}

test "a member can't take another's name, even a disabled one's, until it's given up" {
  play(() => {
    ((ann, ann_id), bo, admin) = (invited("ann"), joined("bo"), signed_in("admin"))
    rename(ann, "Ann Lee")
    rename(bo, "Bo")
    for is_disabled in [true, false] {
      admin.send(Server.people.set_disabled(ann_id, is_disabled))
      for name in ["Ann Lee", " ann  LEE ", "AnnLee", "A\u{200B}nn Lee"] {
        expect refusal(bo, renaming(bo, name)) == taken
      }
    }

    expect all_names(bo) == ["Admin", "Ann Lee", "Bo"]
    rename(bo, "BO")
    rename(bo, "Ann Leed")
    rename(signed_in("ann"), "Ann Marsh")
    rename(bo, "Ann Lee")
  })
}

test "both forms refuse a name that's taken or invisible, and keep the typing" with test_tabs {
  (name, message) = each(("ANN", taken), ("\u{3164}", blank))
  (address, field, button) = each(
    ("/account", "Your name, as the others see it", "Change name"),
    ("/people", "Their name", "Invite"),
  )
  play(() => {
    (ann, tab) = (joined("ann"), signed_in("admin").open_tab(address))
    if button == "Invite" { tab.type("Their email", "other@example.com") }
    tab.type(field, name)
    tab.click(button)
    expect tab.is_visible(message) and tab.value(field) == name
    expect all_names(ann) == ["Admin", "ann"]
  })
}

test "an invitation holds its name until it's withdrawn, and can be sent again" {
  play(() => {
    (operator, began) = (signed_in("admin"), checkpoint())
    operator.send(inviting("Cy", "cy"))
    first_code = mailed_code("cy", began)

    since = checkpoint()
    expect refusal(operator, inviting("cy", "other")) == taken
    expect refusal(operator, inviting("admin", "cy")) == taken
    wait(1m)
    everyone = operator.send(Server.people.list())
    expect since.outgoing_calls("MAIL").is_empty()
    expect everyone.map(person => person.name) == ["Admin", "Cy"]

    operator.send(inviting("Cy", "cy"))
    expect mailed_code("cy", since) != first_code
    operator.send(Server.people.withdraw(everyone[1].id))
    operator.send(inviting("cy", "other"))
    anonymous().send(Server.reset.set_password(mailed_code("other", since), "a-password"))
    expect signed_in("other").send(Server.account.my_name()) == "cy"
  })
}

test "inviting an address again replaces the first invitation, and its name" with test_tabs {
  play(() => {
    operator = signed_in("admin")
    codes = [UserName("Eve Smith"), "Tom Smith"].map(name => {
      since = checkpoint()
      operator.send(inviting(name, "smiths"))
      mailed_code("smiths", since)
    })

    expect table_rows(operator.open_tab("/slips")) == ["Admin | 0 | 0 | 1", "Tom Smith | 0 | 0 | 1"]
    expect anonymous().send(Server.reset.set_password(codes[0], "a-password")) fails _
    anonymous().send(Server.reset.set_password(codes[1], "a-password"))
    expect signed_in("smiths").send(Server.account.my_name()) == "Tom Smith"
  })
}

test "a past draw shows a loser's new name, which has their extra slip" with test_tabs {
  set_time_limit(3m)
  play(() => {
    (operator, ann, bo) = (with_one_job(black_job), joined("ann"), joined("bo"))
    for member in [copy ann, copy bo] {
      member.send(entering(card("Poster", 190, 400), seen: black_job))
    }

    operator.send(drawing(seen: black_job))
    rename(if draw_seen_by(ann).pulls[0].is_mine { bo } else { ann }, "Cy Marsh")
    tab = operator.open_tab("/jobs/1")
    expect tab.texts(css(".pulls small"))[1] == "Cy Marsh · 190 × 400 · 1 slip"
    expect tab.texts(css(".pulls .badge")) == ["Won", "No room"]
    tab.click("Sample book")
    expect tab.is_visible("An extra slip went to Cy Marsh.")
    tab.click("Slips")
    expect table_rows(tab)[0] == "Cy Marsh | 0 | 1 | 2"
  })
}

test "when two members and an invitation ask for one name at once, just one gets it" {
  set_time_limit(3m)
  play(() => {
    (ann, bo, operator) = (joined("ann"), joined("bo"), signed_in("admin"))
    sent = [
      ann.new_call(renaming(ann, "Di")),
      bo.new_call(renaming(bo, "Di")),
      operator.new_call(inviting("Di", "di")),
    ]
    simulate(only: [], () => {
      replies = tasks.map_index(sent.size, i => sent[i].send())
      expect replies.count(reply => reply.status() == 200) == 1
      expect replies.count(reply => reply.contains(taken)) == 2
      expect all_names(ann).count(name => name == "Di") == 1
    })
  })
}

test "the samples aren't loaded if a member has one of their names" {
  // These are the first and the last that are added.
  name = each("ada okafor", "INÊS CARVALHO")
  play(() => {
    (operator, ada) = (signed_in("admin"), joined("ada"))
    rename(ada, name)
    expect refusal(operator, Server.samples.load()) == taken
    expect all_names(ada) == ["Admin", name] and operator.send(Server.jobs.may_load_samples())

    rename(ada, "Ada O.")
    operator.send(Server.samples.load())
    expect refusal(ada, renaming(ada, name)) == taken
    expect refusal(operator, inviting(name, "other")) == taken
  })
}

test "an admin from the settings takes the first free name" {
  play(() => {
    ann = joined("ann")
    start(["ADMIN_EMAIL=second@example.com"])
    expect signed_in("second").send(Server.account.my_name()) == "Admin 2"

    rename(ann, "admin3")
    start(["ADMIN_EMAIL=third@example.com"])
    expect signed_in("third").send(Server.account.my_name()) == "Admin 4"

    rename(signed_in("admin"), "Olga")
    start(["ADMIN_EMAIL=fourth@example.com"])
    expect signed_in("fourth").send(Server.account.my_name()) == "Admin"
  })
}

// ## Names that were saved before they had to differ

// The app saved this at commit 6d3ccf0, and the log's padding has been cut off. Ann and Bo are both
// called "ann", and so is Di, who has only been invited. Cy's name is U+3164.
const earlier_data = embed "shared_names/"

test "members who already have a shared or invisible name keep it, and can enter and be drawn" {
  play_on_saved(earlier_data, () => {
    members = ["admin", "ann", "bo", "cy"].map(name => with_new_password(name))
    operator = with_one_job()
    for member in members[1..] {
      rename(member, member.send(Server.account.my_name()))
      member.send(entering(card()))
    }

    operator.send(drawing())
    expect draw_seen_by(operator).pulls.map(pull => pull.member).sorted()
      == ["ann", "ann", "\u{3164}"]
    rename(members[each(1..=3)], "Ann Lee")
  })
}

test "a name that's already shared can be respelled, but nobody can join it or come back to it" {
  play_on_saved(earlier_data, () => {
    (operator, bo) = (with_new_password("admin"), with_new_password("bo"))
    since = checkpoint()
    operator.send(inviting("ann", "di"))
    expect not mailed_code("di", since).is_empty()

    rename(bo, "ANN")
    rename(bo, "Ann Lee")
    for member in [bo, operator] { expect refusal(member, renaming(member, "Ann")) == taken }
  })
}
