// Results show only names, so each has to tell its owner from everyone else.
import error
import unicode
import server/store
import ./state { NameIndexes, UserName }

pub type Names = store.Table<Text, UserName, store.InMemory, NameIndexes>

// Saves a member's name, or refuses it. They may always keep their own, even if an earlier release
// let it be shared or invisible.
pub fn give(edit names: Names, member_id: Str, name: UserName) {
  // The store's rule would be kept by a server that refused every name, or that saved another.
  spec is_respelling = (old names).row(member_id) is some(was) and key_of(was) == key_of(name)
  claim if not key_of(name).is_empty() {
    succeeds == (is_respelling or not someone_has(old names, name))
  }

  claim if succeeds { names.row(member_id) == name }

  (own, key) = (names.get(member_id), key_of(name))
  if own == name { return }
  if key.is_empty() {
    fail error.bad_request("Enter a name of up to 100 characters.")
  }

  if is_taken(names, name) and not (own is some(current) and key_of(current) == key) {
    fail error.bad_request("Someone already has that name.")
  }

  names.put(member_id, name)
}

pub fn is_taken(names: Names, name: Str) -> Bool {
  claim result == someone_has(names, name)

  names.count_by(it => it.name_key, key_of(name)) > 0
}

spec fn someone_has(names: Names, name: Str) -> Bool {
  any id: Text {
    names.row(id) is some(theirs) and key_of(theirs) == key_of(name)
  }
}

// Two names are the same if they have the same key. It's empty for a name with nothing to see.
pub fn key_of(name: Str) -> Text {
  var visible = ""
  for c in name.chars {
    if not leaves_no_mark(c) { visible.push_char(c) }
  }

  unicode.name_key(visible)
}

fn leaves_no_mark(c: Char) -> Bool {
  // Unicode counts these as symbols: an empty braille cell, a missing object and a null notehead.
  is_empty_symbol = c is '\u{2800}' | '\u{FFFC}' | '\u{1D159}'
  c.is_space()
    or unicode.is_default_ignorable(c)
    or unicode.category(c) is :control | :format
    or is_empty_symbol
}
