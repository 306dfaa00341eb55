// The fields that say where the cover and the spare corner lie on a sheet.
import editing { Draft }
import ../../share/geometry { Length, Offset, Rect }
import ../../share/sheet { Grain, Layout }
import ./layout { Field }

// A suggested spare corner leaves this much room for the knife, and keeps this far from the edge.
const gutter = 10
const margin = 15

pub view MeasurementFields(edit layout: Draft<Layout>) {
  <hgroup>
    <h2>"Measurements"</h2>
    <p>"In millimeters, from the sheet's top left corner."</p>
  </hgroup>
  <h3>"The sheet, and the bleed that each piece gets"</h3>
  <div class="fields">
    <Field
      label="Width"
      aria-label="Sheet width"
      inputmode="numeric"
      value={edit @layout.width}
      required
    />
    <Field
      label="Height"
      aria-label="Sheet height"
      inputmode="numeric"
      value={edit @layout.height}
      required
    />
    <label>
      "Grain"
      <select value={edit @layout.grain}>
        for grain in Grain.all { <option value={grain.name}>{grain.name}</option> }
      </select>
    </label>
    <Field label="Bleed" inputmode="numeric" value={edit @layout.bleed} required/>
  </div>
  <h3>"The cover, with its bleed and marks"</h3>
  <RectFields name="Cover" box={edit @layout.cover}/>
  <h3>"The spare corner"</h3>
  <RectFields name="Spare" box={edit @layout.spare}/>
  <div class="row tight">
    for side in Side.all {
      if strip(@layout, side) is some(box) {
        <button type="button" class="small" on.click={@layout.spare.set(box)}>
          "Use the strip {side.name} the cover"
        </button>
      }
    }
  </div>
}

view RectFields(name: Str, edit box: Draft<Rect>) {
  <div class="fields">
    <Field
      label="Width"
      aria-label="{name} width"
      inputmode="numeric"
      value={edit @box.width}
      required
    />
    <Field
      label="Height"
      aria-label="{name} height"
      inputmode="numeric"
      value={edit @box.height}
      required
    />
    <Field
      label="From left"
      aria-label="{name} from left"
      inputmode="numeric"
      value={edit @box.left}
      required
    />
    <Field
      label="From top"
      aria-label="{name} from top"
      inputmode="numeric"
      value={edit @box.top}
      required
    />
  </div>
}

type Side = beside | below

// Returns the paper that's left on that side of the cover, if there is any.
fn strip(layout: Draft<Layout>, side: Side) -> Rect? {
  cover = try layout.cover.value()
  (left, top) = match side {
    :beside => (cover.right() + gutter, margin)
    :below => (margin, cover.bottom() + gutter)
  }

  (width, height) = (try layout.width.value(), try layout.height.value())
  Rect {
    left: try Offset.of(left),
    top: try Offset.of(top),
    width: try Length.of(width - margin - left),
    height: try Length.of(height - margin - top),
  }
}
