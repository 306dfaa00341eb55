// The fields that describe a job, beside a drawing that follows them.
import editing { Draft }
import text_search
import widgets/combobox { MultiSelect, Option }
import ../../share/piece { SizeLimit }
import ../../share/posting { Posting }
import ../../share/sheet { Ink, Shade, Sheet }
import ./inks { Can, InkName, can_of }
import ./layout { Field }
import ./measurement_fields { MeasurementFields }
import ./sheet_drawing { SheetDrawing, Vacancy }

// `children` are the form's buttons.
pub view PostingFields(edit posting: Draft<Posting>, is_sheet_fixed: Bool, children: view()) {
  <div class="bench even">
    <div class="card stack">
      <Field label="Book title" value={edit @posting.title} required/>
      <div class="fields">
        <Field
          label="Run length (sheets)"
          inputmode="numeric"
          value={edit @posting.run_length}
          required
        />
        <Field label="Plate date" type="date" value={edit @posting.plates_on} required/>
      </div>
      <div><label>"Note to members" <textarea value={edit @posting.note}></textarea></label></div>
      <SizeLimitFields limit={edit @posting.size_limit}/>
      <fieldset class="stack" disabled={is_sheet_fixed}>
        <PaperFields sheet={edit @posting.sheet}/>
        <MeasurementFields layout={edit @posting.sheet.layout}/>
      </fieldset>
      <div class="row">children()</div>
    </div>
    <Preview posting={@posting}/>
  </div>
}

view SizeLimitFields(edit limit: Draft<SizeLimit?>) {
  // A limit with both sides emptied is no limit. With one, the form asks for the other.
  fn follow_sides() {
    @limit.switch(not (@limit.one_side.text().is_blank() and @limit.other_side.text().is_blank()))
  }

  <fieldset class="size-limit stack tight">
    <legend>"Size limit"</legend>
    <div class="fields">
      <Field
        label="One side (mm)"
        inputmode="numeric"
        value={edit @limit.one_side}
        on.input={follow_sides()}
      />
      <Field
        label="Other side (mm)"
        inputmode="numeric"
        value={edit @limit.other_side}
        on.input={follow_sides()}
      />
    </div>
    <p class="advice muted">
      "The largest trimmed size, either way round. Give both sides, or neither for no limit. A piece that's already entered stays in the draw, even if it's over."
    </p>
  </fieldset>
}

view PaperFields(edit sheet: Draft<Sheet>) {
  var search = ""

  <h2>"Paper and ink"</h2>
  <div class="fields">
    <Field label="Paper" placeholder="Munken Pure, 300 gsm" value={edit @sheet.paper} required/>
    <label>
      "Shade"
      <select value={edit @sheet.shade}>
        for shade in Shade.all { <option value={shade.name}>{shade.name}</option> }
      </select>
    </label>
  </div>
  <div class="stack tight">
    <label for="inks">"Inks"</label>
    <MultiSelect
      id="inks"
      dir="auto"
      placeholder="Choose one, or type any name"
      form-part={edit @sheet.inks}
      allows_custom={true}
      options={offered_inks(@search.trim()).map(ink => option_for(ink))}
      chosen={@sheet.inks.map(ink => option_for(ink.text()))}
      on.search={@search = value}
      on.change={
        @sheet.inks.clear()
        for chosen in value { editing.enter(edit @sheet.inks.add(), chosen.value) }
      }
    >
      view row(ink) { <InkName ink={ink.label}/> }
      view chip(ink) { <InkName ink={ink.label}/> }
    </MultiSelect>
  </div>
}

// Enter picks the first of these, so that has to be the name that was typed.
fn offered_inks(typed: Str) -> List<Text> {
  var names: List<Text> = Can.all.map(can => can.label)
  if typed.is_empty() { return names }

  exact: Text = can_of(typed)?.label else typed
  names.retain(name => name != exact and text_search.contains(name, typed))
  names.insert(0, exact)
  names
}

fn option_for(ink: Str) -> Option { Option { value: ink, label: ink } }

view Preview(posting: Draft<Posting>) {
  <figure class="press-bed">
    if sketch(posting.sheet) is some(sheet) {
      <SheetDrawing sheet={sheet} title={posting.title.value() else "The cover"}>
        <Vacancy spare={sheet.layout.spare}/>
      </SheetDrawing>
      if sheet.layout.flaw() is some(flaw) { <p class="alert danger">{flaw.message}</p> }
    } else {
      <figcaption>"The sheet is drawn here once it has all its measurements."</figcaption>
    }
  </figure>
}

// Gives a sheet as soon as the draft has a layout, with stand-ins for whatever else is missing.
fn sketch(draft: Draft<Sheet>) -> Sheet? {
  Sheet {
    paper: "Paper",
    shade: draft.shade.value() else :white,
    inks: draft.inks.value() else ["Silver"],
    layout: try draft.layout.value(),
  }
}
