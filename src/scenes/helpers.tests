// What the scenes share.
import test_tabs { BrowserTab, css }

// Describes a rectangle in a drawing, as in "60×90 at 500,20".
pub fn drawn(tab: BrowserTab, selector: Str) -> Text {
  parts = ["width", "height", "x", "y"].map(name => tab.attribute(css(selector), name) else "?")
  "{parts[0]}×{parts[1]} at {parts[2]},{parts[3]}"
}

pub fn says(tab: BrowserTab, text: Str) -> Bool { tab.has_text(css("body"), text) }

pub fn fill_in_card(tab: BrowserTab) {
  tab.type("Title of the piece", "Card")
  tab.type("Width (mm)", "54")
  tab.type("Height (mm)", "84")
  tab.click("Black")
}
