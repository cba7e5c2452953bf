// Guesses which rows are the headers of later exports, in a file that was joined from several.
part of sales_file

// A header may lack some of the five required names, and a parcel's row may happen to hold a few.
const fewest_header_names = 3

// Every row is read by the first header, so exports can be joined only if their headers agree.
fn check_later_headers(header: Header, rows: [Row]) {
  for row in rows {
    if is_header(row) and names_in(row) != header.names { fail Unusable.second_header(row.line) }
  }
}

fn is_header(row: Row) -> Bool {
  // This is only for speed, as reading every cell as a name would slow a large file by a fifth.
  if row.cells.count(cell => starts_like_required_name(cell)) < fewest_header_names { return false }

  names = names_in(row)
  required_columns.count(column => names.has(column)) >= fewest_header_names
}

fn starts_like_required_name(cell: Str) -> Bool {
  [first, second, ..] = unicode.trim(cell).bytes else return false
  first.is_letter() and required_columns.any(column => {
    column[0] == first.lower_ascii() and column[1] == second.lower_ascii()
  })
}
