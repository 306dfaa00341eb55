// Rectangles on a press sheet, in whole millimeters from its top left corner.

// The largest sheet-fed presses take a little over two meters.
pub type Offset = Int where 0 <= it <= 3_000, "Enter whole millimeters, from 0 to 3,000."
pub type Length = Int where 1 <= it <= 3_000, "Enter whole millimeters, from 1 to 3,000."

pub data Rect { left: Offset, top: Offset, width: Length, height: Length }

pub fn Rect.right(self) -> Int { @left + @width }
pub fn Rect.bottom(self) -> Int { @top + @height }

pub fn Rect.measures(self, width: Int, height: Int) -> Bool {
  @width == width and @height == height
}

pub fn Rect.contains(self, inner: Rect) -> Bool {
  @left <= inner.left
    and inner.right() <= @right()
    and @top <= inner.top
    and inner.bottom() <= @bottom()
}

// Sharing only an edge or a corner counts as touching.
pub fn Rect.touches(self, other: Rect) -> Bool {
  @left <= other.right()
    and other.left <= @right()
    and @top <= other.bottom()
    and other.top <= @bottom()
}

// Rectangles that only meet at an edge don't overlap.
pub fn Rect.overlaps(self, other: Rect) -> Bool {
  @left < other.right()
    and other.left < @right()
    and @top < other.bottom()
    and other.top < @bottom()
}

// ## What the three tests mean on paper
// The claims about a draw are made of them. One that erred either way would let winners collide, or
// would skip a piece that had room, so each is tied to the paper in both directions.

// Whether the square millimeter at (x, y) is part of this rectangle.
pub spec fn Rect.covers(self, x: Int, y: Int) -> Bool {
  @left <= x < @left + @width and @top <= y < @top + @height
}

pub proof fn to_overlap_is_to_share_paper(a: Rect, b: Rect) {
  claim a.overlaps(b) == any x: Int {
    any y: Int { a.covers(x, y) and b.covers(x, y) }
  }

  // If they share any paper, they share this corner.
  (left, top) = (max(a.left, b.left), max(a.top, b.top))
  prove if a.overlaps(b) { a.covers(left, top) and b.covers(left, top) }
}

pub proof fn to_contain_is_to_cover_all_of_it(a: Rect, b: Rect) {
  claim a.contains(b) == every x: Int {
    every y: Int {
      if b.covers(x, y) { a.covers(x, y) }
    }
  }

  // If any of it sticks out, one of these corners does.
  prove b.covers(b.left, b.top) and b.covers(b.right() - 1, b.bottom() - 1)
}

// Whether (x, y) is in this rectangle, or beside it, if only diagonally.
spec fn Rect.reaches(self, x: Int, y: Int) -> Bool {
  any dx in -1..=1 {
    any dy in -1..=1 { @covers(x + dx, y + dy) }
  }
}

pub proof fn to_touch_is_to_leave_no_gap(a: Rect, b: Rect) {
  claim a.touches(b) == any x: Int {
    any y: Int { a.covers(x, y) and b.reaches(x, y) }
  }

  // This is the part of `a` that's nearest to `b`.
  left = min(max(a.left, b.left), a.right() - 1)
  top = min(max(a.top, b.top), a.bottom() - 1)
  prove if a.touches(b) { a.covers(left, top) and b.reaches(left, top) }
}
