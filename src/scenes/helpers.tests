// What the scenes share.
import calls { Seen }
import random
import test_tabs { BrowserTab, css }
import server/scenarios { TestClient }
import ../../share/piece { Piece }
import ../../share/sheet { Layout }
import ../account { signed_in }
import ../entries
import ../fixtures { card, cover_job }
import ../hat { Entrant }
import ../jobs
import ../people { invited }
import ../press

// Describes a rectangle in a drawing, as in "60×90 at 500,20".
pub fn drawn(tab: BrowserTab, selector: Str) -> Text {
  parts = ["width", "height", "x", "y"].map(name => tab.attribute(css(selector), name) else "?")
  "{parts[0]}×{parts[1]} at {parts[2]},{parts[3]}"
}

// Gives each row of the cutting list, as in "1 | The sheet | 640 × 450 | Down | 428 | 212 | ".
pub fn listed_cuts(tab: BrowserTab) -> List<Text> {
  tab.texts(css(".cuts tbody tr[aria-rowindex] > *")).chunks(7).map(cells => cells.join(" | "))
}

pub fn says(tab: BrowserTab, text: Str) -> Bool { tab.has_text(css("body"), text) }

pub fn fill_in_card(tab: BrowserTab) {
  tab.type("Title of the piece", "Card")
  tab.type("Width (mm)", "54")
  tab.type("Height (mm)", "84")
  tab.click("Black")
}

// Posts job 1, and has a new member enter each piece. Returns them in the order of their ids.
pub fn enter_each(pieces: [Piece], layout: Layout) -> List<TestClient> {
  job = cover_job(layout: layout)
  expect signed_in("admin").send(Server.press.post(job)) == 1
  members = List.filled_by(pieces.size, i => invited("m{i + 1}")).sorted_by(member => member.1)
  for i, (member, _) in members {
    member.send(Server.entries.enter(1, Seen.of(job.sheet), Seen.of(job.run_length), pieces[i]))
  }

  members.map(member => member.0)
}

// Draws a job with a seed that pulls its entrants in the order of their ids, given their slips.
pub fn draw_in_order(operator: TestClient, job_id: Int, slips: [hat.Slips]) {
  entrants =
    List.filled_by(slips.size, i => Entrant { member_id: "{i}", piece: card(), slips: slips[i] })
  var seed: u64 = 0
  loop {
    var rng = random.new(seed)
    if hat.pull_all(entrants, edit rng) == entrants { break }
    seed += 1
  }

  posting = operator.send(Server.jobs.one(job_id)).posting
  var bytes = List<u8>()
  bytes.put_le64(seed)
  Random.bytes.answer_next(List.filled(16, u8(0)))  // The store takes a seed of its own first.
  Random.bytes.answer_next(bytes)
  operator.send(Server.press.start_draw(job_id, Seen.of(posting)))
}
