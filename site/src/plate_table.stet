// The figures that the operator needs to put the winners on the plate.
import fields
import extra/data_table
import ../../src/jobs { ShownPull }

data Position {
  number: Int,
  piece: Text,
  member: Text,
  left: Int,
  top: Int,
  across: Int,
  down: Int,
  inks: Text,
}

Position is fields.Fields

pub view PlateTable(pulls: [ShownPull], bleed: Int) {
  live columns = [
    data_table.column("piece", "Piece", cell_class: "wrap"),
    data_table.column("member", "Member", cell_class: "wrap"),
    data_table.column("inks", "Inks", cell_class: "wrap"),
    data_table.column("number", "No.", numeric: true),
    data_table.column("left", "From left", numeric: true),
    data_table.column("top", "From top", numeric: true),
    data_table.column("across", "Across", numeric: true),
    data_table.column("down", "Down", numeric: true),
  ]
  live table =
    data_table.table(positions(pulls, bleed), row => "{row.number}", @columns, is_paged: false)

  <section>
    <hgroup>
      <h2>"For the plate"</h2>
      <p>"Each winner's trimmed edges, in millimeters. Its bleed runs {bleed} mm past them."</p>
    </hgroup>
    <data_table.Table table={@table} label="Positions on the plate"/>
  </section>
}

fn positions(pulls: [ShownPull], bleed: Int) -> List<Position> {
  var rows = List<Position>()
  for turn, pull in pulls {
    box = pull.spot?.box else continue
    rows.push(Position {
      number: turn + 1,
      piece: pull.piece.title,
      member: pull.member,
      left: box.left + bleed,
      top: box.top + bleed,
      across: box.width - 2 * bleed,
      down: box.height - 2 * bleed,
      inks: pull.piece.inks.join(", "),
    })
  }

  rows
}
