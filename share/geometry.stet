// Rectangles on a press sheet, in whole millimeters from its top left corner.

// The largest sheet-fed presses take a little over two meters.
pub type Offset = Int where 0 <= it <= 3_000, "Enter whole millimeters, from 0 to 3,000."
pub type Length = Int where 1 <= it <= 3_000, "Enter whole millimeters, from 1 to 3,000."

pub data Rect { left: Offset, top: Offset, width: Length, height: Length }

pub fn Rect.right(self) -> Int { @left + @width }
pub fn Rect.bottom(self) -> Int { @top + @height }

pub fn Rect.contains(self, inner: Rect) -> Bool {
  @left <= inner.left
    and inner.right() <= @right()
    and @top <= inner.top
    and inner.bottom() <= @bottom()
}

// Sharing only an edge or a corner counts as touching.
pub fn Rect.touches(self, other: Rect) -> Bool {
  @left <= other.right()
    and other.left <= @right()
    and @top <= other.bottom()
    and other.top <= @bottom()
}
