// The cuts that take a whole sheet to its finished pieces.
import ./geometry { Rect }
import ./guillotine { Direction, Half, Line, can_be_parted, end, next_clear, start }
import ./sheet { Layout }

// Which part to take. Cuts are numbered from 1.
pub type Source = sheet | half_of(cut: Int, half: Half)

pub data Cut { source: Source, part: Rect, line: Line }

// A part that's still to be cut, and the pieces on it.
data Pile { source: Source, part: Rect, pieces: List<Rect> }

// `pieces` are the winners without their bleed. Returns none if no guillotine can part them.
pub fn list_cuts(layout: Layout, pieces: [Rect]) -> List<Cut>? {
  require layout.whole().contains(layout.cover)
    and pieces.all(piece => layout.whole().contains(piece))
  claim if result is some(cuts) { can_be_followed(cuts, layout.whole()) }
  claim if result is some(cuts) {
    every piece in pieces { is_cut_out(piece, cuts) and is_spared(piece, cuts) }
  }

  claim if result is some(cuts) { is_spared(layout.cover, cuts) }

  // So every new draw has a list.
  spec are_in_the_corner = every piece in pieces { layout.spare.contains(piece) }
  claim if layout.flaw() is none and are_in_the_corner and can_be_parted(pieces) {
    result is not none
  }

  var cuts = List<Cut>(), piles = List<Pile>()
  if pieces.is_empty() { return cuts }
  sheet = Pile { source: :sheet, part: layout.whole(), pieces }
  make_cut(edit cuts, edit piles, sheet, try cut_off(layout.cover, pieces))
  while piles.pop() is some(pile) {
    invariant can_be_followed(cuts, layout.whole())
      and are_on_the_table(piles, cuts, layout.whole())
    invariant every piece in pieces { is_spared(piece, cuts) and is_coming(piece, cuts, piles) }
    invariant every waiting in piles { needs_cutting(waiting) and holds(waiting, pieces) }
    invariant is_spared(layout.cover, cuts)
    invariant every waiting in piles { not waiting.part.overlaps(layout.cover) }
    invariant if can_be_parted(pieces) {
      every waiting in piles { can_be_parted(waiting.pieces) }
    }

    make_cut(edit cuts, edit piles, pile, try next_cut(pile))
  }

  cuts
}

fn make_cut(edit cuts: List<Cut>, edit piles: List<Pile>, pile: Pile, line: Line) {
  proved require line.crosses(pile.part) and line.is_clear_of(pile.pieces)
  proved require every piece in pile.pieces { pile.part.contains(piece) }
  claim cuts == old cuts + [Cut { source: pile.source, part: pile.part, line }]
  claim every sheet: Rect {
    if can_be_followed(old cuts, sheet) and are_on_the_table(old piles + [pile], old cuts, sheet) {
      can_be_followed(cuts, sheet) and are_on_the_table(piles, cuts, sheet)
    }
  }

  claim every piece: Rect {
    if is_coming(piece, old cuts, old piles) or pile.pieces.has(piece) {
      is_coming(piece, cuts, piles)
    }
  }

  claim every waiting in piles {
    (old piles).has(waiting)
      or (needs_cutting(waiting) and any half: Half { is_half(waiting, pile, line, half) })
  }

  claim if can_be_parted(pile.pieces) {
    every waiting in piles { (old piles).has(waiting) or can_be_parted(waiting.pieces) }
  }

  cuts.push(Cut { source: pile.source, part: pile.part, line })

  proof guillotine.any_cut_will_do(pile.pieces, line, :before)
  proof guillotine.any_cut_will_do(pile.pieces, line, :after)

  // The left or upper part goes on top, so it's finished first.
  set_aside(edit piles, pile.half(line, :after, cuts.size))
  set_aside(edit piles, pile.half(line, :before, cuts.size))
}

fn set_aside(edit piles: List<Pile>, take pile: Pile) {
  if not pile.pieces.is_empty() and pile.pieces != [pile.part] { piles.push(pile) }
}

fn Pile.half(self, line: Line, half: Half, cut: Int) -> Pile {
  claim is_half(result, self, line, half) and result.source == :half_of(cut, half)

  Pile {
    source: :half_of(cut, half),
    part: line.half_of(@part, half) else panic("a cut has paper on both sides"),
    pieces: @pieces.filter(piece => line.leaves(piece, half)),
  }
}

// Parts the cover from all the pieces, along their edge that's nearest to it.
fn cut_off(cover: Rect, pieces: [Rect]) -> Line? {
  claim if result is some(line) { frees(line, cover, pieces) }
  claim every corner: Rect {
    if not corner.touches(cover) and every piece in pieces { corner.contains(piece) } {
      pieces.is_empty() or result is not none
    }
  }

  for direction in [Direction.down, :across] {
    first = Line { direction, at: try pieces.map(piece => start(piece, direction)).min() }
    if first.leaves(cover, :before) { return first }
    last = Line { direction, at: try pieces.map(piece => end(piece, direction)).max() }
    if last.leaves(cover, :after) { return last }
  }

  none
}

// Returns the leftmost down cut, or else the highest across cut.
fn next_cut(pile: Pile) -> Line? {
  claim if result is some(line) { line.crosses(pile.part) and line.is_clear_of(pile.pieces) }
  claim if needs_cutting(pile) and can_be_parted(pile.pieces) { result is not none }

  proof has_a_cut(pile)
  down = first_cut(pile, :down)
  if down is not none { down } else { first_cut(pile, :across) }
}

fn first_cut(pile: Pile, direction: Direction) -> Line? {
  claim every line: Line {
    if line.direction == direction and is_useful(line, pile) { result is not none }
  }

  first_edge = try pile.pieces.map(piece => start(piece, direction)).min()
  at = max(first_edge, start(pile.part, direction) + 1)
  line = next_clear(Line { direction, at }, pile.pieces)
  if line.crosses(pile.part) { line } else { none }
}

// Returns the two parts that the cut leaves.
pub fn Cut.halves(self) -> List<Rect> {
  [Half.before, :after].filter_map(half => @line.half_of(@part, half))
}

// ## What it means to follow a list

// Each cut takes the sheet, or a part that an earlier cut left and that no other has taken. That
// part is just where and as large as the list says, and the cut leaves paper on both sides.
spec fn can_be_followed(cuts: [Cut], sheet: Rect) -> Bool {
  every i, cut in cuts {
    is_there(cut.source, cut.part, cuts[..i], sheet) and cut.line.crosses(cut.part)
  }
}

spec fn is_there(source: Source, part: Rect, done: [Cut], sheet: Rect) -> Bool {
  every cut in done { cut.source != source } and match source {
    :sheet => part == sheet
    :half_of(number, half) => 1 <= number <= done.size
      and done[number - 1].line.half_of(done[number - 1].part, half) == part
  }
}

// Some cut leaves a part that's exactly this piece.
spec fn is_cut_out(piece: Rect, cuts: [Cut]) -> Bool {
  any cut in cuts {
    cut.line.half_of(cut.part, :before) == piece or cut.line.half_of(cut.part, :after) == piece
  }
}

// The knife never passes through it.
spec fn is_spared(box: Rect, cuts: [Cut]) -> Bool {
  every cut in cuts { not (cut.part.overlaps(box) and cut.line.crosses(box)) }
}

// ## What's true between cuts

spec fn frees(line: Line, cover: Rect, pieces: [Rect]) -> Bool {
  (line.leaves(cover, :before) and every piece in pieces { line.leaves(piece, :after) })
    or (line.leaves(cover, :after) and every piece in pieces { line.leaves(piece, :before) })
}

spec fn are_on_the_table(piles: [Pile], cuts: [Cut], sheet: Rect) -> Bool {
  every i, pile in piles {
    is_there(pile.source, pile.part, cuts, sheet)
      and every j in 0..i { piles[j].source != pile.source }
  }
}

spec fn is_coming(piece: Rect, cuts: [Cut], piles: [Pile]) -> Bool {
  is_cut_out(piece, cuts) or any pile in piles { pile.pieces.has(piece) }
}

spec fn needs_cutting(pile: Pile) -> Bool {
  not pile.pieces.is_empty()
    and pile.pieces != [pile.part]
    and every piece in pile.pieces { pile.part.contains(piece) }
}

// The pile lists every piece that has any paper in it.
spec fn holds(pile: Pile, pieces: [Rect]) -> Bool {
  every piece in pieces {
    if piece.overlaps(pile.part) { pile.pieces.has(piece) }
  }
}

spec fn is_half(rest: Pile, pile: Pile, line: Line, half: Half) -> Bool {
  line.half_of(pile.part, half) == rest.part and rest.pieces == line.side(pile.pieces, half)
}

spec fn is_useful(line: Line, pile: Pile) -> Bool {
  line.crosses(pile.part)
    and line.is_clear_of(pile.pieces)
    and any piece in pile.pieces { start(piece, line.direction) <= line.at }
}

// Several pieces can be parted, and one that doesn't fill its part has an edge to trim.
proof fn has_a_cut(pile: Pile) {
  claim if needs_cutting(pile) and can_be_parted(pile.pieces) {
    any line: Line { is_useful(line, pile) }
  }

  if needs_cutting(pile) and pile.pieces is [only] {
    prove only != pile.part
    prove is_useful(Line { direction: :down, at: only.left }, pile)
      or is_useful(Line { direction: :down, at: only.right() }, pile)
      or is_useful(Line { direction: :across, at: only.top }, pile)
      or is_useful(Line { direction: :across, at: only.bottom() }, pile)
  }

  prove every line: Line {
    if needs_cutting(pile) and line.parts(pile.pieces) { is_useful(line, pile) }
  }
}
