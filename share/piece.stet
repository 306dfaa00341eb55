// A member's small piece, and whether it can ride on a sheet. The page asks this as they type, and
// the server asks it again.
import ./geometry { Rect }
import ./sheet { Bleed, Ink, Inks, Layout, Sheet, shortest_side }

pub type PieceTitle = Text
  where not it.is_blank() and it.char_count() <= 60, "Name your piece, in up to 60 characters."

pub type Side = Int where shortest_side <= it <= 3_000, "Enter whole millimeters, from 10 to 3,000."

// The size is after trimming. The grain is meant to run along the height.
pub data Piece { title: PieceTitle, width: Side, height: Side, inks: Inks, may_turn: Bool }

// The largest trimmed size that a job takes, either way round. Its sides may come in either order.
pub data SizeLimit { one_side: Side, other_side: Side }

pub fn SizeLimit.shorter(self) -> Side { min(@one_side, @other_side) }
pub fn SizeLimit.longer(self) -> Side { max(@one_side, @other_side) }
pub fn SizeLimit.label(self) -> Text { "{@shorter()} × {@longer()} mm" }

// Where a winner is printed. `box` includes its bleed.
pub data Spot { box: Rect, is_turned: Bool }

// Returns what's left of a winner once its bleed is cut off.
pub fn Spot.trimmed(self, bleed: Bleed) -> Rect {
  Rect {
    left: @box.left + bleed,
    top: @box.top + bleed,
    width: @box.width - 2 * bleed,
    height: @box.height - 2 * bleed,
  }
}

// Whether a piece's height runs down the sheet.
pub fn lies_upright(layout: Layout, is_turned: Bool) -> Bool {
  (layout.grain is :down) != is_turned
}

// Returns the width and the height that a piece takes up on the sheet, with its bleed.
pub fn Piece.footprint(self, layout: Layout, is_turned: Bool) -> (Int, Int) {
  (width, height) = (@width + 2 * layout.bleed, @height + 2 * layout.bleed)
  if lies_upright(layout, is_turned) { (width, height) } else { (height, width) }
}

// Whether it fits the spare corner while that's empty.
pub fn Piece.fits(self, layout: Layout, is_turned: Bool) -> Bool {
  (width, height) = @footprint(layout, is_turned)
  width <= layout.spare.width and height <= layout.spare.height
}

// Returns the width and the height of the largest piece that fits with the grain.
pub fn largest_size(layout: Layout) -> (Int, Int) {
  (width, height) = (layout.spare.width - 2 * layout.bleed, layout.spare.height - 2 * layout.bleed)
  if layout.grain is :down { (width, height) } else { (height, width) }
}

pub type Objection = needs_ink(Ink) | fits_only_turned | too_large

// Returns why the piece can't be entered for this sheet, or none if it can.
pub fn Piece.objection(self, sheet: Sheet) -> Objection? {
  // A piece is accepted exactly when it keeps to the inks and the size that the page advertises.
  spec largest = largest_size(sheet.layout)
  spec fits_with_grain = @width <= largest.0 and @height <= largest.1
  spec fits_turned = @height <= largest.0 and @width <= largest.1
  spec has_inks = every ink in @inks { sheet.inks.has(ink) }
  claim (result is none) == (has_inks and (fits_with_grain or (@may_turn and fits_turned)))

  if @inks.first_where(ink => not sheet.inks.has(ink)) is some(ink) { return :needs_ink(ink) }
  if @fits(sheet.layout, is_turned: false) { return none }
  if not @fits(sheet.layout, is_turned: true) { return :too_large }
  if @may_turn { none } else { :fits_only_turned }
}

pub fn Objection.message(self, layout: Layout) -> Text {
  (width, height) = largest_size(layout)
  match self {
    :needs_ink(ink) => "This job doesn't use {ink}, and no ink can be added."
    :fits_only_turned =>
      "It fits only against the grain. Let it be turned, or keep it within {width} × {height} mm."
    :too_large => "It's too large. With its bleed, the most that fits is {width} × {height} mm."
  }
}
