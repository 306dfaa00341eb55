import sim

const unseen: List<Text> = [
  " ", "\t", "\n", "\u{0}", "\u{7F}", "\u{A0}", "\u{AD}", "\u{34F}", "\u{115F}", "\u{180E}",
  "\u{2003}", "\u{200B}", "\u{200D}", "\u{200E}", "\u{202E}", "\u{2060}", "\u{2800}", "\u{3000}",
  "\u{3164}", "\u{FE0F}", "\u{FEFF}", "\u{FFA0}", "\u{FFF9}", "\u{FFFC}", "\u{1D159}", "\u{E0041}",
]

table Letter   | small: Str | capital: Str {
  e            | "e"        | "E"
  e_circumflex | "ê"        | "Ê"
  sigma        | "ς"        | "Σ"
  zhe          | "ж"        | "Ж"
  sharp_s      | "ß"        | "SS"
  grove        | "林"       | "林"
  hyphen       | "-"        | "-"
  two          | "2"        | "2"
}

// Spells a name with any of its letters in capitals, and anything unseen around them.
fn disguised(letters: [Letter]) -> Text {
  var name = ""
  for letter in letters {
    for _ in 0..Sim.below(3) { name.add(unseen[Sim.below(unseen.size)]) }
    name.add(if Sim.below(2) == 0 { letter.small } else { letter.capital })
  }

  name + unseen[Sim.below(unseen.size)]
}

test "two names are the same exactly if they have the same letters" (
  name: List<Letter>,
  other: List<Letter>,
) {
  expect key_of(disguised(name)) == key_of(disguised(name))
  expect (key_of(disguised(name)) == key_of(disguised(other))) == (name == other)
}

test "one letter, accent, digit or hyphen tells two names apart" {
  for first in Letter.all {
    for second in Letter.all {
      expect (key_of("Ann{first.small}") == key_of("Ann{second.capital}")) == (first == second)
    }

    expect key_of("Ann{first.small}") != key_of("Ann")
  }
}

test "a name of spaces and invisible characters has an empty key" {
  for text in unseen { expect key_of(text).is_empty() }
}
