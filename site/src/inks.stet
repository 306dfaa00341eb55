// How inks look on the screen.
import ../../share/reading_order { isolated }
import ../../share/sheet { Ink }

// The inks that most shops keep. Lettering on a pale one has to be dark.
pub table Can | label: Ink    | color: Literal | is_pale: Bool {
  black       | "Black"       | "#2b2724"      | false
  cyan        | "Cyan"        | "#0089c2"      | false
  magenta     | "Magenta"     | "#cc2579"      | false
  yellow      | "Yellow"      | "#f2cf1f"      | true
  warm_red    | "Warm Red"    | "#c9402b"      | false
  orange      | "Orange"      | "#ee8a33"      | true
  green       | "Green"       | "#37733f"      | false
  teal        | "Teal"        | "#17727a"      | false
  reflex_blue | "Reflex Blue" | "#25388c"      | false
  violet      | "Violet"      | "#5d3a8c"      | false
  brown       | "Brown"       | "#6d4529"      | false
  gold        | "Gold"        | "#c8a14a"      | true
  silver      | "Silver"      | "#b4b7ba"      | true
}

pub fn can_of(ink: Str) -> Can? {
  Can.all.first_where(can => can.label.equals_no_case_ascii(ink))
}

// Any other ink is drawn in slate.
pub fn color_of(ink: Str) -> Literal {
  if can_of(ink) is some(can) { can.color } else { "#5c6773" }
}

pub fn lettering_on(ink: Str) -> Literal {
  if can_of(ink) is some(can) and can.is_pale { "#2b2724" } else { "#fffaf0" }
}

pub view InkName(ink: Str) {
  <span class="ink">
    <span class="dab" style.background-color={color_of(ink)}></span>{isolated(ink)}
  </span>
}

pub view InkList(inks: [Ink]) {
  <span class="inks">
    for ink in inks { <InkName ink={ink}/> }
  </span>
}
