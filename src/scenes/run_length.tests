// A winner gets at least the run that they entered for.
import calls { ExportCall }
import tasks
import test_tabs
import server/scenarios { becomes_true, wait }
import ../../share/posting { Posting, RunLength }
import ../account { joined }
import ../fixtures {
  card, correcting, cover_job, drawing, entering, refusal, with_one_job, withdrawing,
}
import ../jobs
import ../main { play }
import ./helpers { fill_in_card, says }

with scenarios, test_tabs

const cant_be_shortened =
  "Someone has entered, so the run can't be shortened. Call the job off and post it again."

const long_job: Posting = cover_job(run_length: 2_000)

fn correcting_run(was: RunLength, now: RunLength) -> ExportCall<Posting> {
  correcting(cover_job(run_length: was), cover_job(run_length: now))
}

test "while anyone is entered, a run can be lengthened but not shortened" {
  set_time_limit(3m)
  play(() => {
    (operator, ann) = (with_one_job(long_job), joined("ann"))
    ann.send(entering(card(), seen: long_job))
    retitled = cover_job("Salt Lanes", run_length: 1_999)
    expect refusal(operator, correcting(long_job, retitled)) == cant_be_shortened
    expect ann.send(Server.jobs.one(1)).posting == long_job

    lengthened = operator.send(correcting_run(2_000, 2_500))
    expect refusal(operator, correcting_run(2_500, 2_000)) == cant_be_shortened
    operator.send(drawing(seen: lengthened))
    expect ann.open_tab("/jobs/1").is_visible("You won 2,500 copies of Card.")
  })
}

test "a run can be shortened again once everyone has withdrawn" {
  play(() => {
    (operator, ann) = (with_one_job(long_job), joined("ann"))
    ann.send(entering(card(), seen: long_job))
    ann.send(withdrawing(card()))
    _ = operator.send(correcting_run(2_000, 500))
    expect ann.open_tab("/jobs/1").is_visible("500 sheets")
  })
}

test "an entry that's overtaken by a shorter run is stopped once, but not by a longer one" {
  run = each(500, 3_000)
  play(() => {
    (operator, ann) = (with_one_job(long_job), joined("ann"))
    tab = ann.open_tab("/jobs/1")
    fill_in_card(tab)
    tab.set_network(:late_request(2s))
    tab.click("Put it in the hat")
    _ = operator.send(correcting_run(2_000, run))
    wait(5s)
    expect tab.is_visible("{run.with_commas()} sheets")
    if run == 500 {
      expect ann.send(Server.jobs.one(1)).my_piece is none and says(tab, "has changed since")
      tab.click("Put it in the hat")
    }

    expect becomes_true(10s, () => ann.send(Server.jobs.one(1)).my_piece == card())
  })
}

// The server's claims take the page's word for what it showed.
test "an entry is stopped once, exactly if its screen has shown a longer run than the job has" {
  set_time_limit(10m)
  first: RunLength = each(500, 2_000, 3_000)
  second: RunLength = each(400, 1_999, 2_000, 2_500, 3_000)
  play(() => {
    (operator, ann) = (with_one_job(long_job), joined("ann"))
    tab = ann.open_tab("/jobs/1")
    fill_in_card(tab)
    _ = operator.send(correcting_run(2_000, first))
    expect becomes_true(10s, () => tab.is_visible("{first.with_commas()} sheets"))

    is_overtaken = each(false, true)
    if is_overtaken {
      tab.set_network(:late_request(2s))
      tab.click("Put it in the hat")
    }

    _ = operator.send(correcting_run(first, second))
    wait(5s)
    if not is_overtaken { tab.click("Put it in the hat") }

    is_stopped = ann.send(Server.jobs.one(1)).my_piece is none
    expect is_stopped == (second < max(2_000, first))
    if is_stopped { tab.click("Put it in the hat") }
    expect tab.is_visible("If it wins, you get {second.with_commas()} copies.")
  })
}

test "of an entry and a shorter run that are sent at once, just one is saved" {
  set_time_limit(3m)
  play(() => {
    (operator, ann) = (with_one_job(long_job), joined("ann"))
    sent = [
      ann.new_call(entering(card(), seen: long_job)),
      operator.new_call(correcting_run(2_000, 1)),
    ]
    simulate(only: [], () => {
      worked = tasks.map_index(2, i => sent[i].send().status() == 200)
      expect worked[0] != worked[1]
      job = ann.send(Server.jobs.one(1))
      expect job.posting.run_length == if job.my_piece is none { 1 } else { 2_000 }
    })
  })
}

test "the form for a correction says that the run can't be shortened, once someone has entered" {
  play(() => {
    (operator, ann) = (with_one_job(), joined("ann"))
    tab = operator.open_tab("/jobs/1/correct")
    tab.type("Run length (sheets)", "1499")
    expect not says(tab, "shortened")
    ann.send(entering(card()))
    expect becomes_true(10s, () => says(tab, "the run can be lengthened but not shortened"))
    tab.click("Save")
    expect tab.is_visible(cant_be_shortened)

    tab.type("Run length (sheets)", "1501")
    tab.click("Save")
    expect tab.is_visible("1,501 sheets")
  })
}

test "a screen that first hears of a shorter run from the refusal is stopped only once" {
  play(() => {
    (operator, ann) = (with_one_job(long_job), joined("ann"))
    tab = ann.open_tab("/jobs/1")
    fill_in_card(tab)
    _ = operator.send(correcting_run(2_000, 500))
    expect tab.is_visible("2,000 sheets")
    tab.click("Put it in the hat")
    expect says(tab, "The run is now 500 sheets.")
    tab.click("Put it in the hat")
    expect tab.is_visible("If it wins, you get 500 copies.")
  })
}

test "a shorter run that comes with a new paper stops one press, and a still shorter one another" {
  play(() => {
    (operator, ann) = (with_one_job(), joined("ann"))
    tab = ann.open_tab("/jobs/1")
    fill_in_card(tab)
    var posted = cover_job()
    for run in [500, 100] {
      var shortened = cover_job(run_length: run)
      shortened.sheet.paper = "Kraft"
      posted = operator.send(correcting(posted, shortened))
      expect becomes_true(10s, () => tab.is_visible("{run} sheets"))
      tab.click("Put it in the hat")
      expect says(tab, "has changed since")
    }

    tab.click("Put it in the hat")
    expect tab.is_visible("If it wins, you get 100 copies.")
  })
}
