// Splits a sales file, which is CSV with a header, into rows. It doesn't judge what they hold.
import csv
import unicode
import ./features { Feature }

pub const id_column = "parcel_id"
pub const price_column = "sale_price"
const required_columns: List<Text> = Feature.all.map(feature => "{feature.name}") + [price_column]
const byte_order_mark = "\u{feff}"

// `line` is where the row starts, counted from 1. A row may have too few or too many cells.
pub data Row { line: Size, cells: List<Text> }

// Whether the items' lines never fall. `read` gives rows in this order, but that's only tested.
pub spec fn are_in_file_order<T>(items: [T], line_of: fn(T) -> Size) -> Bool {
  every later in 0..items.size {
    every earlier in 0..later { line_of(items[earlier]) <= line_of(items[later]) }
  }
}

pub data Header { names: List<Text> } where names.size > 0

// The lines that quotes join into one row, or into the header.
pub data Span { first: Size, last: Int }

pub data SalesFile { header: Header, rows: List<Row>, spans: List<Span> }

pub type Unusable =
  | empty
  | not_csv(csv.ParseError)
  | missing_column(Text)
  | repeated_column(Text)
  | joined_parcels(line: Size)
  | second_header(line: Size)

// The form in which names are compared, so that "Living Area" is living_area.
pub fn column_name(written: Str) -> Text {
  var name = ""
  for char in unicode.trim(written).chars {
    name.push_char(if char.is_space() { '_' } else { char.lower_ascii() })
  }

  name
}

// Fails unless exactly one column has this name.
pub fn Header.check_has(self, name: Str) {
  claim succeeds == (@names.count(it => it == name) == 1)

  match @names.count(it => it == name) {
    0 => fail Unusable.missing_column(name)
    1 => {}
    else => fail Unusable.repeated_column(name)
  }
}

// Returns a cell without the spaces around it, or none if it's blank or isn't there.
pub fn Header.cell(self, row: Row, name: Str) -> Str? {
  // It's this row's cell in the first column of that name.
  claim if not @names.any(it => it == name) { result is none }
  claim every position, heading in @names {
    if heading == name and every earlier in 0..position { @names[earlier] != name } {
      if position < row.cells.size and unicode.trim(row.cells[position]).size > 0 {
        result is some(found) and found == unicode.trim(row.cells[position])
      } else {
        result is none
      }
    }
  }

  position = try @names.find_where(it => it == name)
  text = unicode.trim(try row.cells.get(position))
  if text.is_empty() { none } else { text }
}

pub fn read(text: Str) -> SalesFile {
  // A file that was joined from several exports may have more than one kind of line ending.
  lf_text = text.replace("\r\n", "\n").replace("\r", "\n")
  var rows = read_rows(lf_text) catch problem { fail Unusable.not_csv(problem) }
  if rows.is_empty() { fail Unusable.empty }

  spans = rows.filter_map(row => span_of(row))
  headings = rows.remove(0)
  header = Header { names: names_in(headings) }
  for column in required_columns { header.check_has(column) }
  if header.names.has(id_column) { header.check_has(id_column) }

  // Two stray quotes, such as ditto marks, are valid CSV, and make one row of all that's between
  // them. Parcels would vanish, and the first would be given the last one's numbers.
  // Not every such row can be told from one with a long note, so the report lists the spans too.
  if hides_parcel(header, headings, own_parcels: 0) { fail Unusable.joined_parcels(headings.line) }
  for row in rows {
    if hides_parcel(header, row, own_parcels: 1) { fail Unusable.joined_parcels(row.line) }
  }

  // Every row is read by the first header, so exports can be joined only if their headers agree.
  for row in rows {
    if is_header(row) and names_in(row) != header.names { fail Unusable.second_header(row.line) }
  }

  SalesFile { header, rows, spans }
}

fn is_header(row: Row) -> Bool {
  // This is only for speed, as reading every cell as a name would slow a large file by a fifth.
  if row.cells.count(cell => starts_like_required_name(cell)) < 3 { return false }

  names = names_in(row)
  required_columns.count(column => names.has(column)) >= 3
}

fn starts_like_required_name(cell: Str) -> Bool {
  [first, second, ..] = unicode.trim(cell).bytes else return false
  first.is_letter() and required_columns.any(column => {
    column[0] == first.lower_ascii() and column[1] == second.lower_ascii()
  })
}

fn names_in(row: Row) -> List<Text> { row.cells.map(cell => column_name(cell)) }

// Returns none for a row on one line.
fn span_of(row: Row) -> Span? {
  breaks = row.cells.sum(cell => cell.bytes.count(byte => byte == '\n'))
  if breaks > 0 { Span { first: row.line, last: row.line + breaks } } else { none }
}

fn hides_parcel(header: Header, row: Row, own_parcels: Int) -> Bool {
  if span_of(row) is none { return false }

  // The lines between its quotes may be meant as rows, so their marks mustn't disguise them.
  cells = row.cells.map(cell => cell.split('\n').map(line => without_marks(line)).join("\n"))
  cells.any(cell => is_between_dittos(cell))
    or parcels_joined(header, Row { line: row.line, cells }) > own_parcels
}

// A ditto mark is alone in its cell, so what's between two of them starts and ends where cells do.
// A note may well start and end with line breaks, so one of the ends has to be a comma.
fn is_between_dittos(cell: Str) -> Bool {
  text = cell.trim_chars(ascii_set(" \t"))
  text.has('\n') and (text.first_bytes(1), text.last_bytes(1)) is (",", "," | "\n") | ("\n", ",")
}

// How many of a row's lines would each be a parcel without the quotes.
fn parcels_joined(header: Header, row: Row) -> Int {
  var lines: List<List<Text>> = [[]]
  for cell in row.cells {
    parts = cell.split('\n').list()
    for index, part in parts {
      if index > 0 { lines.push([]) }
      edit line = lines[lines.size - 1]
      if parts.size == 1 {
        line.push(part)
      } else {
        for piece in part.split(',') { line.push(piece) }
      }
    }
  }

  lines.count(cells => looks_like_parcel(header, Row { line: row.line, cells }))
}

// It takes three of a parcel's five numbers, so that one parcel's numbers can't count for two.
fn looks_like_parcel(header: Header, row: Row) -> Bool {
  row.cells.size == header.names.size
    and required_columns.count(column => header.cell(row, column)?.to_float() is not none) >= 3
}

// Each export in a joined file may start with a byte order mark.
fn without_marks(text: Str) -> Str {
  var rest = text
  while rest.strip_prefix(byte_order_mark) is some(after) { rest = after }
  rest
}

// Also drops the marks that start a row, which would keep a quote after them from opening a cell.
fn strict_csv(lf_text: Str) -> Text {
  // A quote inside a cell, as in 12" main, shouldn't cost the analyst the whole file.
  leniency = csv.Leniency { quotes: :allow_bare, trim_around_quotes: true }
  var repairer = csv.Repairer.new(',', leniency, lf_text.size), strict = List<u8>()
  for line in lf_text.split('\n') {
    repairer.add(if repairer.is_in_quotes() { line } else { without_marks(line) }, edit strict)
    repairer.add("\n", edit strict)
  }

  repairer.end(edit strict)
  strict.into_text() else panic("a repair only adds and drops ASCII")
}

fn read_rows(lf_text: Str) -> List<Row> {
  strict = strict_csv(lf_text)
  var reader = csv.reader(strict, ','), rows = List<Row>()
  while reader.next() {
    var cells = copy reader.row

    // A program that took a mark for a part of the first cell will have put it inside the quotes.
    if cells[0].starts_with(byte_order_mark) { cells[0] = without_marks(reader.row[0]) }
    is_blank = cells is [cell] and unicode.trim(cell).is_empty() and not cell.has('\n')
    if not is_blank { rows.push(Row { line: reader.line, cells }) }
  }

  rows
}
