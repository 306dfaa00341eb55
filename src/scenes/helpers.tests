// What the scenes share.
import random
import test_tabs { BrowserTab, css }
import server/scenarios { TestClient, anonymous, checkpoint, kill, start, write_file }
import ../../share/piece { Piece }
import ../../share/sheet { Layout }
import ../account { joined, mailed_code, signed_in }
import ../fixtures { card, cover_job, drawing, entering, strip_layout, with_one_job }
import ../hat { Entrant }
import ../jobs
import ../main { play }
import ../people
import ../reset

// Describes a rectangle in a drawing, as in "60×90 at 500,20".
pub fn shown_rect(tab: BrowserTab, selector: Str) -> Text {
  parts = ["width", "height", "x", "y"].map(name => tab.attribute(css(selector), name) else "?")
  "{parts[0]}×{parts[1]} at {parts[2]},{parts[3]}"
}

// Gives each row of the cutting list, as in "1 | The sheet | 640 × 450 | Down | 428 | 212 | ".
pub fn listed_cuts(tab: BrowserTab) -> List<Text> {
  tab.texts(css(".cuts tbody tr[aria-rowindex] > *")).chunks(7).map(cells => cells.join(" | "))
}

// Gives each row of the screen's one table, as in "Admin | 0 | 0 | 1".
pub fn table_rows(tab: BrowserTab) -> List<Text> {
  tab.texts(css("tbody :is(td, th)"))
    .chunks(tab.count(css("thead th")))
    .map(cells => cells.join(" | "))
}

// One row of "For the plate", with its cells in the order of the columns.
pub data PlateRow {
  piece: Text,
  member: Text,
  inks: Text,
  lies: Text,
  number: Text,
  left: Text,
  top: Text,
  across: Text,
  down: Text,
}

pub fn plate_rows(tab: BrowserTab) -> List<PlateRow> {
  tab.texts(css("[aria-label='Positions on the plate'] tbody :is(td, th)")).chunks(9).map(cells => {
    [piece, member, inks, lies, number, left, top, across, down] =
      cells else panic("a row is short")
    PlateRow { piece, member, inks, lies, number, left, top, across, down }
  })
}

pub fn says(tab: BrowserTab, text: Str) -> Bool { tab.has_text(css("body"), text) }

pub fn fill_in_card(tab: BrowserTab) {
  tab.type("Title of the piece", "Card")
  tab.type("Width (mm)", "54")
  tab.type("Height (mm)", "84")
  tab.click("Black")
}

pub fn fill_in_cover_job(tab: BrowserTab) {
  for (field, text) in [
    ("Book title", "Salt Roads"),
    ("Run length (sheets)", "1500"),
    ("Plate date", "2027-03-05"),
    ("Paper", "Munken 300 gsm"),
    ("Sheet width", "640"),
    ("Sheet height", "450"),
    ("Cover from left", "10"),
    ("Cover from top", "10"),
    ("Cover width", "480"),
    ("Cover height", "300"),
    ("Spare from left", "500"),
    ("Spare from top", "20"),
    ("Spare width", "120"),
    ("Spare height", "200"),
  ] {
    tab.type(field, text)
  }
}

pub fn add_ink(tab: BrowserTab, name: Str) {
  tab.type("Inks", name)
  tab.press("enter")
}

// Posts job 1, has a new member enter each piece, and draws the pieces in that order. Returns the
// members.
pub fn after_a_draw(pieces: [Piece], layout: Layout = strip_layout()) -> List<TestClient> {
  job = cover_job(layout: layout)
  _ = with_one_job(job)
  names: List<Text> = List.filled_by(pieces.size, i => "m{i + 1}")
  members = names.map(name => joined(name))
  for i, member in members { member.send(entering(pieces[i], seen: job)) }

  // Each invitation signed her in again, and many of them end her first session.
  operator = signed_in("admin")

  // Any order will do for pieces that are all alike. The seed for a long one would never be found.
  if pieces.all(piece => piece == pieces[0]) {
    operator.send(drawing(seen: job))
  } else {
    draw_in_order(operator, 1, names)
  }

  members
}

// Draws a job with a seed that pulls its entrants in this order, if they have one slip each.
pub fn draw_in_order(operator: TestClient, job_id: Int, names: [Text]) {
  everyone = operator.send(Server.people.list())
  wanted = names.map(name => Entrant {
    member_id: (everyone.first_where(person => person.name == name) else panic("not listed")).id,
    piece: card(),
    slips: 1,
  })

  var seed: u64 = 0
  loop {
    var rng = random.new(seed)
    if hat.pull_all(wanted.sorted_by(entrant => entrant.member_id), edit rng) == wanted { break }
    seed += 1
  }

  posting = operator.send(Server.jobs.one(job_id)).posting
  var bytes = List<u8>()
  bytes.put_le64(seed)
  Random.bytes.answer_next(List.filled(16, u8(0)))  // The store takes a seed of its own first.
  Random.bytes.answer_next(bytes)
  operator.send(drawing(job_id, seen: posting))
}

// Runs a scene on the files that an earlier release saved.
pub fn play_on_saved(files: [(Str, [u8])], scene: fn()) {
  play(() => {
    kill()
    for (file, bytes) in files { write_file("earlier/{file}", bytes) }
    start(["DATA=earlier"])
    scene()
  })
}

// A test can't match a password that a real server hashed.
pub fn with_new_password(name: Str) -> TestClient {
  since = checkpoint()
  anonymous().send(Server.reset.send_link("{name}@example.com"))
  anonymous().send(Server.reset.set_password(mailed_code(name, since), "a-password"))
  signed_in(name)
}
