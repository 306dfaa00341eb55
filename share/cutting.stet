// The cuts that take a whole sheet to its finished pieces.
import ./geometry { Rect }
import ./guillotine { Direction, Half, Line, end, next_clear, start }
import ./sheet { Layout }

// Which part to take. Cuts are numbered from 1.
pub type Source = sheet | half_of(cut: Int, half: Half)

pub data Cut { source: Source, part: Rect, line: Line }

// A part that's still to be cut, and the pieces on it.
data Pile { source: Source, part: Rect, pieces: List<Rect> }

// `pieces` are the winners without their bleed. Returns none if no guillotine can part them.
pub fn list_cuts(layout: Layout, pieces: [Rect]) -> List<Cut>? {
  var cuts = List<Cut>(), piles = List<Pile>()
  set_aside(edit piles, Pile { source: :sheet, part: layout.whole(), pieces })
  while piles.pop() is some(pile) {
    line = try if cuts.is_empty() { cut_off(layout.cover, pieces) } else { next_cut(pile) }
    cuts.push(Cut { source: pile.source, part: pile.part, line })

    // The left or upper part goes on top, so it's finished first.
    set_aside(edit piles, pile.half(line, :after, cuts.size))
    set_aside(edit piles, pile.half(line, :before, cuts.size))
  }

  cuts
}

fn set_aside(edit piles: List<Pile>, take pile: Pile) {
  if not pile.pieces.is_empty() and pile.pieces != [pile.part] { piles.push(pile) }
}

fn Pile.half(self, line: Line, half: Half, cut: Int) -> Pile {
  Pile {
    source: :half_of(cut, half),
    part: line.half_of(@part, half) else panic("a cut has paper on both sides"),
    pieces: @pieces.filter(piece => line.leaves(piece, half)),
  }
}

// Parts the cover from all the pieces, along their edge that's nearest to it.
fn cut_off(cover: Rect, pieces: [Rect]) -> Line? {
  for direction in [Direction.down, :across] {
    first = Line { direction, at: try pieces.map(piece => start(piece, direction)).min() }
    if first.leaves(cover, :before) { return first }
    last = Line { direction, at: try pieces.map(piece => end(piece, direction)).max() }
    if last.leaves(cover, :after) { return last }
  }

  none
}

// Returns the leftmost down cut, or else the highest across cut.
fn next_cut(pile: Pile) -> Line? {
  for direction in [Direction.down, :across] {
    first_edge = try pile.pieces.map(piece => start(piece, direction)).min()
    at = max(first_edge, start(pile.part, direction) + 1)
    line = next_clear(Line { direction, at }, pile.pieces)
    if line.crosses(pile.part) { return line }
  }

  none
}

// Returns the two parts that the cut leaves.
pub fn Cut.halves(self) -> List<Rect> {
  [Half.before, :after].filter_map(half => @line.half_of(@part, half))
}
