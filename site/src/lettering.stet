// Sets a title inside a box in a drawing, since SVG doesn't wrap text by itself.
import unicode
import ../../share/reading_order { is_right_to_left }

// A letter is taken to be this wide, and a line this tall, for each unit of the type's size.
const letter_width = 0.56
const leading = 1.15

data Setting { size: F64, lines: List<Text> }

// The text is centered on the origin.
pub view Lettering(text: Str, width: F64, height: F64, largest: F64, color: Literal) {
  live setting = fit(text, width, height, largest)
  live middle = F64(@setting.lines.size - 1) / 2.0

  <g class="lettering" font-size={@setting.size} fill={color} style.direction={direction_of(text)}>
    for i, line in @setting.lines key i {
      <text y={(F64(i) - @middle) * leading * @setting.size}>{line}</text>
    }
  </g>
}

// Every line takes the direction of the whole title's first letter.
fn direction_of(text: Str) -> Literal {
  for c in text.chars {
    if unicode.is_letter(c) {
      return if is_right_to_left(c) { "rtl" } else { "ltr" }
    }
  }

  "ltr"
}

fn fit(text: Str, width: F64, height: F64, largest: F64) -> Setting {
  var size = largest
  loop {
    columns = (width / (size * letter_width)).to_int_clamped(0, 1_000)
    lines = wrap(text, columns)
    fits =
      lines.all(line => line.char_count() <= columns) and F64(lines.size) * size * leading <= height
    if fits or size < 0.2 { return Setting { size, lines } }
    size *= 0.92
  }
}

fn wrap(text: Str, columns: Int) -> List<Text> {
  var lines = List<Text>()
  for word in text.words() {
    if lines.last() is some(line) and line.char_count() + 1 + word.char_count() <= columns {
      lines[lines.size - 1] += " {word}"
    } else {
      lines.push(word)
    }
  }

  lines
}

expect wrap("A Field Guide to Ditches", 10) == ["A Field", "Guide to", "Ditches"]
expect direction_of("1. ספר Big Book") == "rtl" and direction_of("Big ספר") == "ltr"
expect fit("Ex libris", 100.0, 100.0, 10.0) == Setting { size: 10.0, lines: ["Ex libris"] }
expect fit("Unbreakable", 20.0, 100.0, 10.0).size < 3.3
