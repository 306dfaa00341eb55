// A press sheet: its paper, its inks, and where the cover and the spare corner lie on it.
import ./geometry { Length, Rect }

pub type PaperName = Text
  where not it.is_blank() and it.char_count() <= 80, "Name the paper, in up to 80 characters."

pub type Ink = Text
  where not it.is_blank() and it.char_count() <= 40, "Name each ink in up to 40 characters."

pub type Inks = List<Ink>
  where 1 <= it.size <= 8 and has_no_repeats(it), "Choose from one to eight different inks."

pub type Bleed = Int where 0 <= it <= 10, "Enter a bleed from 0 to 10 mm."

// Anything smaller can't be held under the guillotine.
pub const shortest_side = 10

// The color that the paper is drawn in.
pub type Shade = white | cream | gray | kraft | blush | sky

// Which way the grain runs on the drawing.
pub type Grain = down | across

pub data Layout {
  width: Length,
  height: Length,
  grain: Grain,
  bleed: Bleed,
  cover: Rect,
  spare: Rect,
}

pub data Sheet { paper: PaperName, shade: Shade, inks: Inks, layout: Layout }

pub fn has_no_repeats(inks: [Ink]) -> Bool {
  inks.all(ink => inks.count(other => other == ink) == 1)
}

pub table Flaw        | message: Str {
  cover_off_sheet     | "The cover runs off the edge of the sheet."
  spare_off_sheet     | "The spare corner runs off the edge of the sheet."
  spare_touches_cover | "The spare corner touches the cover. Leave at least 1 mm between them."
  spare_too_small     | "The spare corner is too small for any piece and its bleed."
}

pub fn Layout.whole(self) -> Rect { Rect { left: 0, top: 0, width: @width, height: @height } }

// Returns why this layout can't be printed, or none if it can.
pub fn Layout.flaw(self) -> Flaw? {
  if not @whole().contains(@cover) { return :cover_off_sheet }
  if not @whole().contains(@spare) { return :spare_off_sheet }
  if @spare.touches(@cover) { return :spare_touches_cover }
  if min(@spare.width, @spare.height) < shortest_side + 2 * @bleed { return :spare_too_small }
  none
}
