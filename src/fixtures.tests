// The job and the people that the tests share.
import calls { Edit, ExportCall, Seen }
import time
import server/scenarios { TestClient }
import ../share/geometry { Length, Rect }
import ../share/piece { Piece, PieceTitle, Side, SizeLimit }
import ../share/posting { Posting, RunLength, Title }
import ../share/sheet { Layout, Sheet }
import ./account { signed_in }
import ./entries
import ./jobs { ShownDraw }
import ./press { Stakes }

pub fn day(text: Str) -> time.Date { time.Date.parse(text) else panic("that isn't a date") }

// With its 3 mm of bleed, the largest piece that fits this spare corner is 114 × 194.
pub const plain_layout = Layout {
  width: 640,
  height: 450,
  grain: :down,
  bleed: 3,
  cover: Rect { left: 10, top: 10, width: 480, height: 300 },
  spare: Rect { left: 500, top: 20, width: 120, height: 200 },
}

// The sheet that the cases about cutting use, with a spare corner of this size.
pub fn usual_sheet(width: Length = 200, height: Length = 420) -> Layout {
  Layout {
    ..plain_layout,
    cover: Rect { left: 15, top: 15, width: 400, height: 420 },
    spare: Rect { left: 425, top: 15, width, height },
  }
}

pub fn cards(sizes: [(Side, Side)]) -> List<Piece> {
  sizes.map(((width, height)) => card(width: width, height: height))
}

// These leave a gap at (534, 310) that's wide enough for a card of 85 × 55, but has no clean cut.
pub const four_pieces: List<Piece> = cards([(105, 148), (70, 100), (100, 210), (50, 180)])

// These would fill a spare corner of 180 × 180, but for its middle, and no cut would part them.
pub const pinwheel_pieces: List<Piece> = cards([(114, 54), (54, 114), (54, 114), (114, 54)])

const usual_run = 1_500

// A scene starts on 2027-03-01.
pub fn cover_job(
  title: Title = "Salt Roads",
  plates_on: Str = "2027-03-05",
  layout: Layout = plain_layout,
  run_length: RunLength = usual_run,
) -> Posting {
  Posting {
    title,
    note: "",
    run_length,
    plates_on: day(plates_on),
    sheet: Sheet { paper: "Munken 300 gsm", shade: :cream, inks: ["Black", "Warm Red"], layout },
  }
}

pub fn limit(one_side: Side, other_side: Side) -> SizeLimit { SizeLimit { one_side, other_side } }

// The most that fits on this job's sheet is 194 × 414.
pub fn limited_job(size_limit: SizeLimit?) -> Posting {
  Posting { ..cover_job(layout: usual_sheet()), size_limit }
}

pub fn card(title: PieceTitle = "Card", width: Side = 54, height: Side = 84) -> Piece {
  Piece { title, width, height, inks: ["Black"], may_turn: false }
}

// Only one of these fits on a sheet.
pub fn poster(title: PieceTitle = "Poster") -> Piece { card(title, 114, 194) }

// Posts `cover_job` as job 1, and returns the operator who did.
pub fn with_one_job(run_length: RunLength = usual_run) -> TestClient {
  operator = signed_in("admin")
  expect operator.send(Server.press.post(cover_job(run_length: run_length))) == 1
  operator
}

// Posts `limited_job` as job 1, and returns the operator who did.
pub fn with_limited_job(size_limit: SizeLimit?) -> TestClient {
  operator = signed_in("admin")
  expect operator.send(Server.press.post(limited_job(size_limit))) == 1
  operator
}

pub fn entering(piece: Piece, job_id: Int = 1, seen_run: RunLength = usual_run) -> ExportCall<()> {
  Server.entries.enter(job_id, Seen.of(cover_job().sheet), Seen.of(seen_run), piece)
}

pub fn entering_limited_job(piece: Piece, job_id: Int = 1) -> ExportCall<()> {
  Server.entries.enter(job_id, Seen.of(limited_job(none).sheet), Seen.of(usual_run), piece)
}

pub fn correcting_run(was: RunLength, now: RunLength) -> ExportCall<Posting> {
  Server.press.correct(1, Edit.of(cover_job(run_length: was), cover_job(run_length: now)))
}

pub fn correcting_limit(was: SizeLimit?, now: SizeLimit?) -> ExportCall<Posting> {
  Server.press.correct(1, Edit.of(limited_job(was), limited_job(now)))
}

pub fn drawing(job_id: Int = 1) -> ExportCall<()> {
  Server.press.start_draw(job_id, Seen.of(cover_job()))
}

pub fn calling_off(job_id: Int = 1, entry_count: Int = 0) -> ExportCall<()> {
  Server.press.call_off(job_id, Seen.of(Stakes { posting: cover_job(), entry_count }))
}

pub fn draw_seen_by(member: TestClient, job_id: Int = 1) -> ShownDraw {
  :drawn(held) = member.send(Server.jobs.one(job_id)).stage else panic("it hasn't been drawn")
  held
}

// Sends a call that should be refused, and returns what the person is told.
pub fn refusal<T: Owned>(client: TestClient, call: ExportCall<T>) -> Text {
  _ = client.send(call) catch error { return error.message }
  "It wasn't refused."
}
