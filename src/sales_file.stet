// Splits a sales file, which is CSV with a header, into rows. It doesn't judge what they hold.
import csv
import unicode
import ./features { Feature }

pub const id_column = "parcel_id"
pub const price_column = "sale_price"

// `line` is where the row starts, counted from 1. A row may have too few or too many cells.
pub data Row { line: Size, cells: List<Text> }

pub data Header { names: List<Text> } where names.size > 0

// The lines that quotes join into one row, or into the header.
pub data Span { first: Size, last: Int }

pub data SalesFile { header: Header, rows: List<Row>, spans: List<Span> }

pub type Unusable =
  | empty
  | not_csv(csv.ParseError)
  | missing_column(Text)
  | repeated_column(Text)
  | joined_parcels(line: Size)
  | second_header(line: Size)

// The form in which names are compared, so that "Living Area" is living_area.
pub fn column_name(written: Str) -> Text {
  var name = ""
  for char in unicode.trim(written).chars {
    name.push_char(if char.is_space() { '_' } else { char.lower_ascii() })
  }

  name
}

// Fails unless exactly one column has this name.
pub fn Header.check_has(self, name: Str) {
  claim succeeds == (@names.count(it => it == name) == 1)

  match @names.count(it => it == name) {
    0 => fail Unusable.missing_column(name)
    1 => {}
    else => fail Unusable.repeated_column(name)
  }
}

// Returns a cell without the spaces around it, or none if it's blank or isn't there.
pub fn Header.cell(self, row: Row, name: Str) -> Str? {
  // It's this row's cell in the first column of that name.
  claim if not @names.any(it => it == name) { result is none }
  claim every position, heading in @names {
    if heading == name and every earlier in 0..position { @names[earlier] != name } {
      if position < row.cells.size and unicode.trim(row.cells[position]).size > 0 {
        result is some(found) and found == unicode.trim(row.cells[position])
      } else {
        result is none
      }
    }
  }

  position = try @names.find_where(it => it == name)
  text = unicode.trim(try row.cells.get(position))
  if text.is_empty() { none } else { text }
}

pub fn read(text: Str) -> SalesFile {
  var rows = read_rows(text) catch problem { fail Unusable.not_csv(problem) }
  if rows.is_empty() { fail Unusable.empty }

  spans = rows.filter_map(row => span_of(row))
  headings = rows.remove(0)
  header = Header { names: headings.cells.map(cell => column_name(cell)) }
  for feature in Feature.all { header.check_has(feature.name) }
  header.check_has(price_column)
  if header.names.has(id_column) { header.check_has(id_column) }

  // Two stray quotes, such as ditto marks, are valid CSV, and make one row of all that's between
  // them. Parcels would vanish, and the first would be given the last one's numbers.
  // Not every such row can be told from one with a long note, so the report lists the spans too.
  if hides_parcel(header, headings, own_parcels: 0) { fail Unusable.joined_parcels(headings.line) }
  for row in rows {
    if hides_parcel(header, row, own_parcels: 1) { fail Unusable.joined_parcels(row.line) }
  }

  SalesFile { header, rows, spans }
}

// Returns none for a row on one line.
fn span_of(row: Row) -> Span? {
  breaks = row.cells.sum(cell => cell.bytes.count(byte => byte == '\n'))
  if breaks > 0 { Span { first: row.line, last: row.line + breaks } } else { none }
}

fn hides_parcel(header: Header, row: Row, own_parcels: Int) -> Bool {
  if span_of(row) is none { return false }
  row.cells.any(cell => is_between_dittos(cell)) or parcels_joined(header, row) > own_parcels
}

// A ditto mark is alone in its cell, so what's between two of them starts and ends where cells do.
// A note may well start and end with line breaks, so one of the ends has to be a comma.
fn is_between_dittos(cell: Str) -> Bool {
  text = cell.trim_chars(ascii_set(" \t"))
  text.has('\n') and (text.first_bytes(1), text.last_bytes(1)) is (",", "," | "\n") | ("\n", ",")
}

// How many of a row's lines would each be a parcel without the quotes.
fn parcels_joined(header: Header, row: Row) -> Int {
  var lines: List<List<Text>> = [[]]
  for cell in row.cells {
    parts = cell.split('\n').list()
    for index, part in parts {
      if index > 0 { lines.push([]) }
      edit line = lines[lines.size - 1]
      if parts.size == 1 {
        line.push(part)
      } else {
        for piece in part.split(',') { line.push(piece) }
      }
    }
  }

  lines.count(cells => looks_like_parcel(header, Row { line: row.line, cells }))
}

// It takes three of a parcel's five numbers, so that one parcel's numbers can't count for two.
fn looks_like_parcel(header: Header, row: Row) -> Bool {
  columns = Feature.all.map(feature => feature.name) + [price_column]
  row.cells.size == header.names.size
    and columns.count(column => header.cell(row, column)?.to_float() is not none) >= 3
}

fn read_rows(text: Str) -> List<Row> {
  // A file that was joined from several exports may have more than one kind of line ending.
  lf_text = text.replace("\r\n", "\n").replace("\r", "\n")

  // A quote inside a cell, as in 12" main, shouldn't cost the analyst the whole file.
  strict = csv.repair(lf_text, ',', csv.Leniency { quotes: :allow_bare, trim_around_quotes: true })
  var reader = csv.reader(strict, ','), rows = List<Row>()
  while reader.next() {
    is_blank = reader.row is [cell] and unicode.trim(cell).is_empty() and not cell.has('\n')
    if not is_blank { rows.push(Row { line: reader.line, cells: reader.row }) }
  }

  rows
}
