// Everyone's slips, and how the draw works.
import extra/data_table { DataTable }
import ../../share/reading_order { isolated }
import ../../src/slips { Standing }
import ./layout { Shell }

view SlipsScreen() at "/slips" in Shell {
  live standings = await Server.slips.ledger()
  live columns = [
    data_table.column("member", "Member", cell_class: "wrap"),
    data_table.column("won", "Won", numeric: true),
    data_table.column("lost", "Lost", numeric: true),
    data_table.column("slips", "Slips now", numeric: true),
  ]
  live rows = @standings.map(it => Standing { ..it, member: isolated(it.member) })
  live table = data_table.table(@rows, row => "{row.place}", @columns)

  <title>"Slips"</title>
  <hgroup>
    <h1>"Slips"</h1>
    <p>"These are counted from the sample book. Nobody can hand one out, or take one away."</p>
  </hgroup>
  <div class="bench">
    <div class="stack">
      <DataTable table={@table} label="Everyone's slips"/>
    </div>
    <aside class="card stack">
      <h2>"How a draw works"</h2>
      <ol class="steps">
        <li>"You enter one piece. It stays sealed until the draw."</li>
        <li>"Your slips go in the hat, and each is as likely to be pulled as any other."</li>
        <li>
          "When yours is pulled, your piece lands in the highest free place that the guillotine could cut it out of. If there's no such place, it's skipped."
        </li>
        <li>
          "The guillotine only cuts straight across a whole pile, so some gaps can't be used without slicing somebody's piece. If yours had only such gaps, it's marked “No clean cut”, and if it had none, “No room”."
        </li>
        <li>
          "Being skipped earns you an extra slip, whatever the reason. You keep your extras until you win."
        </li>
      </ol>
    </aside>
  </div>
}
