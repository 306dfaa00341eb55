// The job and the people that the tests share.
import calls { Edit, ExportCall, Seen }
import time
import server/scenarios { TestClient }
import ../share/geometry { Length, Offset, Rect }
import ../share/piece { Piece, PieceTitle, Side, SizeLimit }
import ../share/posting { Posting, RunLength, Title }
import ../share/sheet { Inks, Layout, Sheet }
import ./account { signed_in }
import ./entries
import ./jobs { ShownDraw }
import ./press { Stakes }

pub fn day(text: Str) -> time.Date { time.Date.parse(text) else panic("that isn't a date") }

// A job has this unless its test gives another. The largest piece that fits is 114 × 194.
pub const plain_layout = Layout {
  width: 640,
  height: 450,
  grain: :down,
  bleed: 3,
  cover: Rect { left: 10, top: 10, width: 480, height: 300 },
  spare: Rect { left: 500, top: 20, width: 120, height: 200 },
}

// A tall cover, and beside it a spare corner of this size. Both lie `margin` below the sheet's top.
pub fn strip_layout(width: Length = 200, height: Length = 420, margin: Offset = 15) -> Layout {
  Layout {
    ..plain_layout,
    cover: Rect { left: margin, top: margin, width: 400, height: 420 },
    spare: Rect { left: margin + 410, top: margin, width, height },
  }
}

pub fn cards(sizes: [(Side, Side)]) -> List<Piece> {
  sizes.map(((width, height)) => card(width: width, height: height))
}

// These leave a gap at (534, 310) that's wide enough for a card of 85 × 55, but has no clean cut.
pub const four_pieces: List<Piece> = cards([(105, 148), (70, 100), (100, 210), (50, 180)])

// These would fill a spare corner of 180 × 180, but for its middle, and no cut would part them.
pub const pinwheel_pieces: List<Piece> = cards([(114, 54), (54, 114), (54, 114), (114, 54)])

// A scene starts on 2027-03-01.
pub fn cover_job(
  title: Title = "Salt Roads",
  plates_on: Str = "2027-03-05",
  layout: Layout = plain_layout,
  run_length: RunLength = 1_500,
  inks: Inks = ["Black", "Warm Red"],
) -> Posting {
  Posting {
    title,
    note: "",
    run_length,
    plates_on: day(plates_on),
    sheet: Sheet { paper: "Munken 300 gsm", shade: :cream, inks, layout },
  }
}

pub fn limit(one_side: Side, other_side: Side) -> SizeLimit { SizeLimit { one_side, other_side } }

// The most that fits on this job's sheet is 194 × 414.
pub const strip_job: Posting = cover_job(layout: strip_layout())

// The same, but in one ink, and with the spare corner at (420, 10).
pub const black_job: Posting = cover_job(layout: strip_layout(margin: 10), inks: ["Black"])

pub fn limited_job(size_limit: SizeLimit?) -> Posting { Posting { ..strip_job, size_limit } }

pub fn card(title: PieceTitle = "Card", width: Side = 54, height: Side = 84) -> Piece {
  Piece { title, width, height, inks: ["Black"], may_turn: false }
}

// Only one of these fits on a sheet.
pub fn poster(title: PieceTitle = "Poster") -> Piece { card(title, 114, 194) }

// ## Calls for a client to send
// `Server.FILE.NAME(…)` makes the call that the page would. A client's `send` sends it and returns
// the result, or fails as it would on the page. `post_call` returns the whole reply. Here, `seen`
// and `was` are what the sender's screen showed.

pub fn posting_job(job: Posting = cover_job()) -> ExportCall<Int> { Server.press.post(job) }

pub fn correcting(was: Posting, now: Posting, job_id: Int = 1) -> ExportCall<Posting> {
  Server.press.correct(job_id, Edit.of(was, now))
}

pub fn correcting_limit(was: SizeLimit?, now: SizeLimit?) -> ExportCall<Posting> {
  correcting(limited_job(was), limited_job(now))
}

pub fn entering(piece: Piece, job_id: Int = 1, seen: Posting = cover_job()) -> ExportCall<()> {
  Server.entries.enter(job_id, Seen.of(seen.sheet), Seen.of(seen.run_length), piece)
}

pub fn changing(was: Piece, now: Piece, job_id: Int = 1) -> ExportCall<Piece> {
  Server.entries.change(job_id, Edit.of(was, now))
}

pub fn withdrawing(seen: Piece, job_id: Int = 1) -> ExportCall<()> {
  Server.entries.withdraw(job_id, Seen.of(seen))
}

pub fn drawing(job_id: Int = 1, seen: Posting = cover_job()) -> ExportCall<()> {
  Server.press.start_draw(job_id, Seen.of(seen))
}

pub fn calling_off(
  job_id: Int = 1,
  entry_count: Int = 0,
  seen: Posting = cover_job(),
) -> ExportCall<()> {
  Server.press.call_off(job_id, Seen.of(Stakes { posting: seen, entry_count }))
}

// ## Steps

// Posts job 1, and returns the operator who did.
pub fn with_one_job(job: Posting = cover_job()) -> TestClient {
  operator = signed_in("admin")
  expect operator.send(posting_job(job)) == 1
  operator
}

pub fn draw_seen_by(member: TestClient, job_id: Int = 1) -> ShownDraw {
  :drawn(held) = member.send(Server.jobs.one(job_id)).stage else panic("it hasn't been drawn")
  held
}

// Sends a call that should be refused, and returns what the person is told.
pub fn refusal<T: Owned>(client: TestClient, call: ExportCall<T>) -> Text {
  _ = client.send(call) catch error { return error.message }
  "It wasn't refused."
}
