// Results show only names, so each has to tell its owner from everyone else.
import unicode

// Two names are the same if they have the same key. It's empty for a name with nothing to see.
pub fn key_of(name: Str) -> Text {
  var visible = ""
  for c in name.chars {
    if not leaves_no_mark(c) { visible.push_char(c) }
  }

  unicode.name_key(visible)
}

fn leaves_no_mark(c: Char) -> Bool {
  // Unicode counts these as symbols: an empty braille cell, a missing object and a null notehead.
  is_empty_symbol = c is '\u{2800}' | '\u{FFFC}' | '\u{1D159}'
  c.is_space()
    or unicode.is_default_ignorable(c)
    or unicode.category(c) is :control | :format
    or is_empty_symbol
}
