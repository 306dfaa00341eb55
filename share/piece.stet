// A member's small piece, and whether it can ride on a sheet. The page asks this as they type, and
// the server asks it again.
import ./geometry { Rect }
import ./reading_order { isolated }
import ./sheet { Bleed, Ink, Inks, Layout, Sheet, shortest_side }

pub type PieceTitle = Text
  where not it.is_blank() and it.char_count() <= 60, "Name your piece, in up to 60 characters."

pub type Side = Int where shortest_side <= it <= 3_000, "Enter whole millimeters, from 10 to 3,000."

// The size is after trimming. The grain is meant to run along the height.
pub data Piece { title: PieceTitle, width: Side, height: Side, inks: Inks, may_turn: Bool }

// The largest trimmed size that a job takes, either way round. Its sides may come in either order.
pub data SizeLimit { one_side: Side, other_side: Side }

pub fn SizeLimit.shorter(self) -> Side { min(@one_side, @other_side) }
pub fn SizeLimit.longer(self) -> Side { max(@one_side, @other_side) }
pub fn SizeLimit.label(self) -> Text { "{@shorter()} × {@longer()} mm" }

// Where a winner is printed. `box` includes its bleed.
pub data Spot { box: Rect, is_turned: Bool }

// Returns what's left of a winner once its bleed is cut off.
pub fn Spot.trimmed(self, bleed: Bleed) -> Rect {
  Rect {
    left: @box.left + bleed,
    top: @box.top + bleed,
    width: @box.width - 2 * bleed,
    height: @box.height - 2 * bleed,
  }
}

// Whether a piece's height runs down the sheet.
pub fn lies_upright(layout: Layout, is_turned: Bool) -> Bool {
  (layout.grain is :down) != is_turned
}

// Returns the width and the height that a piece takes up on the sheet, with its bleed.
pub fn Piece.footprint(self, layout: Layout, is_turned: Bool) -> (Int, Int) {
  (width, height) = (@width + 2 * layout.bleed, @height + 2 * layout.bleed)
  if lies_upright(layout, is_turned) { (width, height) } else { (height, width) }
}

// Whether it fits the spare corner while that's empty.
pub fn Piece.fits(self, layout: Layout, is_turned: Bool) -> Bool {
  (width, height) = @footprint(layout, is_turned)
  width <= layout.spare.width and height <= layout.spare.height
}

// Returns the width and the height of the largest piece that fits with the grain.
pub fn largest_size(layout: Layout) -> (Int, Int) {
  (width, height) = (layout.spare.width - 2 * layout.bleed, layout.spare.height - 2 * layout.bleed)
  if layout.grain is :down { (width, height) } else { (height, width) }
}

pub fn Piece.is_within(self, limit: SizeLimit) -> Bool {
  min(@width, @height) <= limit.shorter() and max(@width, @height) <= limit.longer()
}

pub type Objection = needs_ink(Ink) | over_limit(SizeLimit) | fits_only_turned | too_large

// Returns why the piece can't be entered for a job with this sheet and limit, or none if it can.
pub fn Piece.objection(self, sheet: Sheet, size_limit: SizeLimit?) -> Objection? {
  // A piece is accepted exactly when it keeps to the inks and the sizes that the page advertises.
  spec largest = largest_size(sheet.layout)
  spec fits_with_grain = @width <= largest.0 and @height <= largest.1
  spec fits_turned = @height <= largest.0 and @width <= largest.1
  spec has_inks = every ink in @inks { sheet.inks.has(ink) }
  spec is_over = size_limit is some(limit) and not could_hide_under(self, limit)
  claim (result is none)
    == (has_inks and not is_over and (fits_with_grain or (@may_turn and fits_turned)))

  // A missing ink is named before the limit, and the limit before whether it fits.
  claim (result is some(:needs_ink(_))) == not has_inks
  claim (result is some(:over_limit(named)) and size_limit == named) == (has_inks and is_over)

  if @inks.first_where(ink => not sheet.inks.has(ink)) is some(ink) { return :needs_ink(ink) }
  if size_limit is some(limit) and not @is_within(limit) { return :over_limit(limit) }
  if @fits(sheet.layout, is_turned: false) { return none }
  if not @fits(sheet.layout, is_turned: true) { return :too_large }
  if @may_turn { none } else { :fits_only_turned }
}

// Whether a card of the limit's size could cover the trimmed piece, one way round or the other.
spec fn could_hide_under(piece: Piece, limit: SizeLimit) -> Bool {
  (piece.width <= limit.one_side and piece.height <= limit.other_side)
    or (piece.width <= limit.other_side and piece.height <= limit.one_side)
}

pub fn Objection.message(self, layout: Layout) -> Text {
  (width, height) = largest_size(layout)
  match self {
    :needs_ink(ink) => "This job doesn't use {isolated(ink)}, and no ink can be added."
    :over_limit(limit) => "It's over this job's limit of {limit.label()}, either way round."
    :fits_only_turned =>
      "It fits only against the grain. Let it be turned, or keep it within {width} × {height} mm."
    :too_large => "It's too large. With its bleed, the most that fits is {width} × {height} mm."
  }
}
