import fields
import extra/data_table

// A table's buttons for moving between pages, which a table of a few rows doesn't need.
pub view Pages<T: fields.Fields + Owned + Copy>(table: data_table.table<T>) {
  if table.page_count > 1 or table.records.size > 25 { <data_table.Footer table={table}/> }
}
