// Lemmas for the proof that an index finds each of its rows just once.
part of state

proof fn same_rows(found: [(Text, Wait)], rows: [(Text, Wait)]) {
  require found.all_distinct(row => row.0) and rows.all_distinct(row => row.0)
  require every row in found { rows.has(row) }
  require every row in rows { found.has(row) }
  claim is_permutation(found, rows)

  prove every row in found + rows { found.count_of(row) == rows.count_of(row) } by {
    counted_once(found, row)
    counted_once(rows, row)
  }
}

proof fn counted_once(rows: [(Text, Wait)], wanted: (Text, Wait)) {
  require rows.all_distinct(row => row.0)
  claim rows.count_of(wanted) == if rows.has(wanted) { 1 } else { 0 }
}
