// A name, title, paper or ink may be written from right to left, or have characters that turn a
// line round. A browser would then reorder what's beside it, and show 85 × 55 as 55 × 85.
//
// The server sends such texts as they're saved, and the page isolates them. A table does that as it
// builds its rows, so that its cells just draw what the rows hold.

const start_isolate = "\u{2068}"  // What follows takes the direction of its first letter.
const end_isolate = "\u{2069}"

// Returns the text as it has to be shown, so that it reads in its own direction and moves nothing
// around it. This is never for saving. A <bdi> wouldn't do, since a text can break out of one.
pub fn isolated(text: Str) -> Text {
  if not can_reorder(text) { return text }

  var inside = "", open_isolates = 0
  for c in text.chars {
    if c is '\u{2066}'..='\u{2068}' { open_isolates += 1 }
    if c is '\u{2069}' {
      if open_isolates == 0 { continue }  // It would end ours.
      open_isolates -= 1
    }

    inside.push_char(if ends_paragraph(c) { ' ' } else { c })
  }

  "{start_isolate}{inside}{end_isolate.repeat(open_isolates + 1)}"
}

// Joins texts with commas, from left to right.
pub fn listed(texts: [Text]) -> Text { texts.map(text => isolated(text)).join(", ") }

fn can_reorder(text: Str) -> Bool {
  for c in text.chars {
    is_control = c is '\u{202A}'..='\u{202E}' | '\u{2066}'..='\u{2069}'
    if is_control or is_right_to_left(c) { return true }
  }

  false
}

// Whether it's the right-to-left mark, or in a block that Unicode keeps for such scripts.
pub fn is_right_to_left(c: Char) -> Bool {
  c is '\u{0590}'..='\u{08FF}' | '\u{200F}' | '\u{FB1D}'..='\u{FDFF}' | '\u{FE70}'..='\u{FEFC}'
    | '\u{10800}'..='\u{10FFF}' | '\u{1E800}'..='\u{1EFFF}'
}

// The end of a paragraph also ends every isolate.
fn ends_paragraph(c: Char) -> Bool {
  c is '\n' | '\r' | '\u{1C}'..='\u{1E}' | '\u{85}' | '\u{2029}'
}

expect isolated("Inês’s café") == "Inês’s café"
expect isolated("שרה") == "\u{2068}שרה\u{2069}"
expect isolated("a\u{2069}\u{2067}b\nc") == "\u{2068}a\u{2067}b c\u{2069}\u{2069}"
