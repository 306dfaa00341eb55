// The fields that describe a piece, and a picture of it on the empty sheet.
import editing { Draft }
import ../../share/geometry { Length, Rect }
import ../../share/piece { Piece, Side, SizeLimit, Spot, largest_size }
import ../../share/posting { Posting }
import ../../share/sheet { Layout, Sheet }
import ./inks { InkName }
import ./layout { Field }
import ./sheet_drawing { PrintedPiece, SheetDrawing, Vacancy }

table UsualSize | label: Str      | width: Side | height: Side {
  bookmark      | "Bookmark"      | 50          | 180
  business_card | "Business card" | 85          | 55
  postcard      | "Postcard"      | 148         | 105
  tag           | "Tag"           | 45          | 90
}

pub view PieceFields(edit piece: Draft<Piece>, sheet: Sheet, size_limit: SizeLimit?) {
  live has_missing_ink = @piece.inks.any(ink => not sheet.inks.any(it => it == ink.text()))

  // If the operator takes an ink off the job, its box goes, and nobody could untick it. A draft
  // from an earlier visit can have such an ink too.
  task drop_missing_inks {
    run while @has_missing_ink

    @piece.inks.retain(ink => sheet.inks.any(it => it == ink.text()))
  }

  <Field
    label="Title of the piece"
    value={edit @piece.title}
    placeholder="Heron bookmark"
    required
  />
  <div class="row tight" role="group" aria-label="Usual sizes">
    for size in UsualSize.all {
      <button
        type="button"
        class="small"
        on.click={
          @piece.width.set(size.width)
          @piece.height.set(size.height)
        }
      >
        {size.label}
      </button>
    }
  </div>
  <div class="fields">
    <Field label="Width (mm)" inputmode="numeric" value={edit @piece.width} required/>
    <Field label="Height (mm)" inputmode="numeric" value={edit @piece.height} required/>
  </div>
  <FitAdvice piece={sketch(@piece, sheet)} sheet={sheet} size_limit={size_limit}/>
  <label>
    <input type="checkbox" checked={edit @piece.may_turn}/>"It may be turned against the grain"
  </label>
  <fieldset>
    <legend>"Inks"</legend>
    <div class="row loose">
      for ink in sheet.inks {
        <label>
          <input type="checkbox" value={ink} checked={edit @piece.inks}/><InkName ink={ink}/>
        </label>
      }
    </div>
  </fieldset>
}

// Gives a piece as soon as the draft has a size, with stand-ins for whatever else is missing.
pub fn sketch(draft: Draft<Piece>, sheet: Sheet) -> Piece? {
  Piece {
    title: draft.title.value() else "Your piece",
    width: try draft.width.value(),
    height: try draft.height.value(),
    inks: draft.inks.value() else sheet.inks,
    may_turn: draft.may_turn.value() else false,
  }
}

view FitAdvice(piece: Piece?, sheet: Sheet, size_limit: SizeLimit?) {
  (width, height) = largest_size(sheet.layout)

  <p class="advice" aria-live="polite">
    if piece is some(typed) {
      if typed.objection(sheet, size_limit) is some(objection) {
        <span class="danger">{objection.message(sheet.layout)}</span>
      } else if typed.fits(sheet.layout, is_turned: false) {
        <span class="success">"It fits, with the grain running along its height."</span>
      } else {
        <span class="warning">"It fits, but only turned against the grain."</span>
      }
    } else if size_limit is some(limit) {
      <span class="muted">
        "Give its trimmed size, within this job's limit of {limit.label()}, either way round. "
        "It also has to fit in {width} × {height} mm. The grain runs along its height."
      </span>
    } else {
      <span class="muted">
        "Give its trimmed size, up to {width} × {height} mm. The grain runs along its height."
      </span>
    }
  </p>
}

pub view PiecePreview(posting: Posting, piece: Piece?) {
  layout = posting.sheet.layout

  <figure class="press-bed">
    <SheetDrawing sheet={posting.sheet} title={posting.title}>
      if piece is some(mine) and in_the_corner(mine, layout) is some(spot) {
        <PrintedPiece piece={mine} spot={spot} bleed={layout.bleed}/>
      } else {
        <Vacancy spare={layout.spare}/>
      }
    </SheetDrawing>
    <figcaption>
      "Drawn to scale. The faint lines are the grain, and the draw decides who lands where."
    </figcaption>
  </figure>
}

// Returns where the piece would land if it were pulled first.
fn in_the_corner(piece: Piece, layout: Layout) -> Spot? {
  is_turned = piece.may_turn and not piece.fits(layout, is_turned: false)
  if not piece.fits(layout, is_turned) { return none }
  (width, height) = piece.footprint(layout, is_turned)
  box = Rect { ..layout.spare, width: try Length.of(width), height: try Length.of(height) }
  Spot { box, is_turned }
}
