// A table's rows, for its `body`.
import fields
import extra/data_table

// A long table would otherwise draw only the rows that are in view, and neither the keyboard nor a
// printer can be relied on to find the rest.
pub view AllRows<T: fields.Fields + Owned + Copy>(table: data_table.table<T>, cell: view(T, Text)) {
  for index, position in table.positions key position {
    row = table.row_at(position) else continue
    <data_table.TableRow table={table} index={index} row={row} cell={cell}/>
  }
}
