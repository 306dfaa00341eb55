// The figures that the operator needs to put the winners on the plate.
import fields
import markup
import extra/data_table
import ../../share/piece { lies_upright }
import ../../share/reading_order { isolated, listed }
import ../../share/sheet { Layout }
import ../../src/jobs { ShownPull }
import ./all_rows { AllRows }

data Position {
  number: Int,
  piece: Text,
  member: Text,
  left: Int,
  top: Int,
  across: Int,
  down: Int,
  lies: Text,
  inks: Text,
}

Position is fields.Fields

pub view PlateTable(pulls: [ShownPull], layout: Layout) {
  live columns = [
    data_table.column("piece", "Piece", cell_class: "wrap"),
    data_table.column("member", "Member", width: 170, cell_class: "wrap"),
    data_table.column("inks", "Inks", cell_class: "wrap"),
    data_table.column("lies", "Lies", width: 110),
    data_table.column("number", "No.", width: 70, numeric: true),
    data_table.column("left", "From left", width: 105, numeric: true),
    data_table.column("top", "From top", width: 105, numeric: true),
    data_table.column("across", "Across", width: 90, numeric: true),
    data_table.column("down", "Down", width: 90, numeric: true),
  ]
  live table =
    data_table.table(positions(pulls, layout), row => "{row.number}", @columns, is_paged: false)

  <section>
    <hgroup>
      <h2>"For the plate"</h2>
      <p>
        "Each winner's trimmed edges, in millimeters. Its bleed runs {layout.bleed} mm past them."
      </p>
    </hgroup>
    <data_table.Table table={@table} label="Positions on the plate" class="positions in-pane">
      // plate_table.css sizes the printed columns by their fields' names.
      view header(index, column) {
        <data_table.Header
          table={@table}
          index={index}
          column={column}
          data-field={markup.attribute_text(column.field)}
        />
      }
      view body() {
        <AllRows table={@table}>
          view cell(row, field) { "{@table.cell_text(row, field)}" }
        </AllRows>
      }
    </data_table.Table>
  </section>
}

fn positions(pulls: [ShownPull], layout: Layout) -> List<Position> {
  var rows = List<Position>()
  for turn, pull in pulls {
    :won(spot) = pull.fate else continue
    trimmed = spot.trimmed(layout.bleed)
    rows.push(Position {
      number: turn + 1,
      piece: isolated(pull.piece.title),
      member: isolated(pull.member),
      left: trimmed.left,
      top: trimmed.top,
      across: trimmed.width,
      down: trimmed.height,
      lies: if lies_upright(layout, spot.is_turned) { "Upright" } else { "On its side" },
      inks: listed(pull.piece.inks),
    })
  }

  rows
}
