// Guesses whether a row of several lines holds a long note, or parcels that stray quotes joined.
part of sales_file

// This is more than half of a parcel's five numbers, so that one parcel's can't count for two.
const fewest_parcel_numbers = 3

// Two stray quotes, such as ditto marks, are valid CSV, and make one row of all that's between
// them. Parcels would vanish, and the first would be given the last one's numbers.
// Not every such row can be told from one with a long note, so the report lists the spans too.
fn check_stray_quotes(header: Header, headings: Row, rows: [Row]) {
  if hides_parcel(header, headings, own_parcels: 0) { fail Unusable.joined_parcels(headings.line) }
  for row in rows {
    if hides_parcel(header, row, own_parcels: 1) { fail Unusable.joined_parcels(row.line) }
  }
}

fn hides_parcel(header: Header, row: Row, own_parcels: Int) -> Bool {
  if span_of(row) is none { return false }

  cells = row.cells.map(cell => as_rows(cell))
  cells.any(cell => is_between_dittos(cell))
    or parcels_joined(header, Row { line: row.line, cells }) > own_parcels
}

// The lines between quotes may be meant as rows, so byte order marks mustn't disguise them.
fn as_rows(cell: Str) -> Text {
  var text = ""
  for line in cell.split('\n') {
    add_without_marks(line, piece => text.add(piece))
    text.push('\n')
  }

  text.truncate(text.size - 1)
  text
}

// A ditto mark is alone in its cell, so what's between two of them starts and ends where cells do.
// A note may well start and end with line breaks, so one of the ends has to be a comma.
fn is_between_dittos(cell: Str) -> Bool {
  text = cell.trim_chars(ascii_set(" \t"))
  text.has('\n') and (text.first_bytes(1), text.last_bytes(1)) is (",", "," | "\n") | ("\n", ",")
}

// How many of a row's lines would each be a parcel without the quotes.
fn parcels_joined(header: Header, row: Row) -> Int {
  var lines: List<List<Text>> = [[]]
  for cell in row.cells {
    parts = cell.split('\n').list()
    for index, part in parts {
      if index > 0 { lines.push([]) }
      edit line = lines[lines.size - 1]
      if parts.size == 1 {
        line.push(part)
      } else {
        for piece in part.split(',') { line.push(piece) }
      }
    }
  }

  lines.count(cells => looks_like_parcel(header, Row { line: row.line, cells }))
}

fn looks_like_parcel(header: Header, row: Row) -> Bool {
  row.cells.size == header.names.size
    and required_columns.count(column => header.cell(row, column)?.to_float() is not none)
      >= fewest_parcel_numbers
}
