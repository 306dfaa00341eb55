// The cuts that the operator makes, in order, and a drawing of the one that she has picked.
import fields
import extra/data_table
import ../../share/cutting { Cut, list_cuts }
import ../../share/geometry { Rect }
import ../../share/guillotine { Direction, Half, end, start }
import ../../share/posting { Posting }
import ../../share/sheet { Bleed }
import ../../src/jobs { ShownPull }
import ./all_rows { AllRows }
import ./sheet_drawing { Area, SheetDrawing }

// Each winner's number, by where it lies without its bleed.
type Numbers = Map<Rect, Int>

data Step {
  number: Int,
  source: Text,
  size: Text,
  direction: Text,
  from_start: Int,
  from_end: Int,
  finishes: Text,
}

Step is fields.Fields

pub view CuttingList(posting: Posting, pulls: [ShownPull]) {
  live numbers = number_winners(pulls, posting.sheet.layout.bleed)
  live list = list_cuts(posting.sheet.layout, @numbers.keys())

  <section>
    <hgroup>
      <h2>"For the guillotine"</h2>
      if @list is not none {
        <p>
          "Make the cuts in this order. Each is measured from both edges of its part, in millimeters."
        </p>
      }
    </hgroup>
    if @list is some(cuts) {
      <Cuts posting={posting} cuts={cuts} numbers={@numbers}/>
    } else {
      <p class="alert warning">
        "This sheet was drawn before cuts were checked. A guillotine can't part all of its pieces."
      </p>
    }
  </section>
}

view Cuts(posting: Posting, cuts: [Cut], numbers: Numbers) {
  var picked: Int? = none
  live columns = [
    data_table.column("number", "Cut", sortable: false, width: 60),
    data_table.column("source", "Take", sortable: false, width: 160, cell_class: "wrap"),
    data_table.column("size", "Size", sortable: false, width: 110),
    data_table.column("direction", "Direction", sortable: false, width: 80),
    data_table.column("from_start", "From left or top", sortable: false, width: 80),
    data_table.column("from_end", "From right or bottom", sortable: false, width: 95),
    data_table.column("finishes", "Finishes", sortable: false, width: 100, cell_class: "wrap"),
  ]
  live steps = List.filled_by(cuts.size, i => step(i + 1, cuts, numbers))
  live table = data_table.table(@steps, row => "{row.number}", @columns, is_paged: false)

  fn pick(number: Int) {
    @picked = number
    Window.scroll_into_view("cut-drawing")
  }

  <div class="cutting">
    <figure id="cut-drawing" class="press-bed">
      <SheetDrawing sheet={posting.sheet} title={posting.title}>
        for trimmed, number in numbers key number { <Outline box={trimmed} number={number}/> }
        if @picked is some(number) { <Marks cut={cuts[number - 1]}/> }
      </SheetDrawing>
      <figcaption aria-live="polite">
        if @picked is some(number) {
          {caption(@steps[number - 1])}
        } else {
          "Pick a row to see its cut."
        }
      </figcaption>
    </figure>
    <data_table.Table table={@table} label="Cuts" class="cuts">
      view body() {
        <AllRows table={@table}>
          view cell(row, field) {
            if field == "number" {
              <button
                class="plain row-link"
                aria-label="Show cut {row.number}"
                aria-current={if @picked == row.number { "true" }}
                on.click={pick(row.number)}
                on.focus={pick(row.number)}
              >
                "{row.number}"
              </button>
            } else {
              "{@table.cell_text(row, field)}"
            }
          }
        </AllRows>
      }
    </data_table.Table>
  </div>
}

view Outline(box: Rect, number: Int) {
  <g class="outline">
    <Area box={box}/>
    <text
      x={F64(box.left + box.right()) / 2.0}
      y={F64(box.top + box.bottom()) / 2.0}
      font-size={F64(min(box.width, box.height)) * 0.45}
    >
      "{number}"
    </text>
  </g>
}

// The part that's being cut, and a line across just that part.
view Marks(cut: Cut) {
  (part, at) = (cut.part, cut.line.at)

  <Area class="part" box={part}/>
  match cut.line.direction {
    :down => <line class="knife" x1={at} y1={part.top} x2={at} y2={part.bottom()}/>
    :across => <line class="knife" x1={part.left} y1={at} x2={part.right()} y2={at}/>
  }
}

fn number_winners(pulls: [ShownPull], bleed: Bleed) -> Numbers {
  var numbers = Numbers()
  for turn, pull in pulls {
    if pull.fate is :won(spot) { numbers[spot.trimmed(bleed)] = turn + 1 }
  }

  numbers
}

fn step(number: Int, cuts: [Cut], numbers: Numbers) -> Step {
  cut = cuts[number - 1]
  (part, direction) = (cut.part, cut.line.direction)
  finished = cut.halves().filter_map(half => numbers.get(half))
  Step {
    number,
    source: match cut.source {
      :sheet => "The sheet"
      :half_of(earlier, half) => "{side(cuts[earlier - 1].line.direction, half)} cut {earlier}"
    },
    size: "{part.width} × {part.height}",
    direction: if direction is :down { "Down" } else { "Across" },
    from_start: cut.line.at - start(part, direction),
    from_end: end(part, direction) - cut.line.at,
    finishes: finished.sorted().map(winner => "{winner}").join(", "),
  }
}

table side(direction: Direction, half: Half) -> Str {
  :down   | :before => "Left of"
  :down   | :after  => "Right of"
  :across | :before => "Above"
  :across | :after  => "Below"
}

fn caption(row: Step) -> Text { "Cut {row.number} · {row.source} · {row.direction}" }
