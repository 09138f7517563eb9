// What goes under a table: the buttons for its pages, and the choice of how many rows each has.
import fields
import extra/data_table

const usual_page_size = data_table.Query {}.page_size

// A table of a few rows needs none. A longer one keeps it even when a larger page holds every row,
// since otherwise that choice couldn't be changed back.
pub view Pager<T: fields.Fields + Owned + Copy>(table: data_table.table<T>) {
  if table.page_count > 1 or table.records.size > usual_page_size {
    <data_table.Footer table={table}/>
  }
}
