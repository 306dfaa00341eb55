// The job and the people that the tests share.
import calls { ExportCall }
import time
import server/scenarios { TestClient }
import ../share/geometry { Rect }
import ../share/posting { Posting, Title }
import ../share/sheet { Layout, Sheet }

pub fn day(text: Str) -> time.Date { time.Date.parse(text) else panic("that isn't a date") }

// With its 3 mm of bleed, the largest piece that fits this spare corner is 114 × 194.
pub const plain_layout = Layout {
  width: 640,
  height: 450,
  grain: :down,
  bleed: 3,
  cover: Rect { left: 10, top: 10, width: 480, height: 300 },
  spare: Rect { left: 500, top: 20, width: 120, height: 200 },
}

// A scene starts on 2027-03-01.
pub fn cover_job(
  title: Title = "Salt Roads",
  plates_on: Str = "2027-03-05",
  layout: Layout = plain_layout,
) -> Posting {
  Posting {
    title,
    note: "",
    run_length: 1_500,
    plates_on: day(plates_on),
    sheet: Sheet { paper: "Munken 300 gsm", shade: :cream, inks: ["Black", "Warm Red"], layout },
  }
}

// Sends a call that should be refused, and returns what the person is told.
pub fn refusal<T: Owned>(client: TestClient, call: ExportCall<T>) -> Text {
  _ = client.send(call) catch error { return error.message }
  "It wasn't refused."
}
