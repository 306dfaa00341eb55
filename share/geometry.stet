// Rectangles on a press sheet, in whole millimeters from its top left corner.

// The largest sheet-fed presses take a little over two meters.
pub type Offset = Int where 0 <= it <= 3_000, "Enter whole millimeters, from 0 to 3,000."
pub type Length = Int where 1 <= it <= 3_000, "Enter whole millimeters, from 1 to 3,000."

pub data Rect { left: Offset, top: Offset, width: Length, height: Length }

pub fn Rect.right(self) -> Int { @left + @width }
pub fn Rect.bottom(self) -> Int { @top + @height }

pub fn Rect.measures(self, width: Int, height: Int) -> Bool {
  @width == width and @height == height
}

pub fn Rect.contains(self, inner: Rect) -> Bool {
  @left <= inner.left
    and inner.right() <= @right()
    and @top <= inner.top
    and inner.bottom() <= @bottom()
}

// Sharing only an edge or a corner counts as touching.
pub fn Rect.touches(self, other: Rect) -> Bool {
  @left <= other.right()
    and other.left <= @right()
    and @top <= other.bottom()
    and other.top <= @bottom()
}

// Rectangles that only meet at an edge don't overlap.
pub fn Rect.overlaps(self, other: Rect) -> Bool {
  @left < other.right()
    and other.left < @right()
    and @top < other.bottom()
    and other.top < @bottom()
}

spec fn Rect.covers(self, x: Int, y: Int) -> Bool {
  @left <= x < @left + @width and @top <= y < @top + @height
}

// The claims about a draw are made of these three tests, so this ties each to what it means for
// the square millimeter of paper at (x, y).
pub proof fn tests_mean_what_they_say(a: Rect, b: Rect, x: Int, y: Int) {
  claim if a.covers(x, y) and b.covers(x, y) { a.overlaps(b) }
  claim if a.contains(b) and b.covers(x, y) { a.covers(x, y) }
  claim every dx in -1..=1 {
    every dy in -1..=1 {
      if a.covers(x, y) and b.covers(x + dx, y + dy) { a.touches(b) }
    }
  }
}
