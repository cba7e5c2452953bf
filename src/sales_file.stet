// Splits a sales file, which is CSV with a header, into rows. The two parts then guess whether the
// rows are what was meant. Whether a row is usable is left to screening.
part stray_quotes, later_headers

import csv
import unicode
import ./byte_order_marks { add_without_marks }
import ./features { Feature }

pub const id_column = "parcel_id"
pub const price_column = "sale_price"
const required_columns: List<Text> = Feature.all.map(feature => "{feature.name}") + [price_column]

// `line` is where the row starts, counted from 1. A row may have too few or too many cells.
pub data Row { line: Size, cells: List<Text> }

// Whether the items' lines never fall. `read` gives rows in this order, but that's only tested.
pub spec fn are_in_file_order<T>(items: [T], line_of: fn(T) -> Size) -> Bool {
  every later in 0..items.size {
    every earlier in 0..later { line_of(items[earlier]) <= line_of(items[later]) }
  }
}

pub data Header { names: List<Text> } where names.size > 0

// The lines that quotes join into one row, or into the header.
pub data Span { first: Size, last: Int }

pub data SalesFile { header: Header, rows: List<Row>, spans: List<Span> }

pub type Unusable =
  | empty
  | not_csv(csv.ParseError)
  | missing_column(Text)
  | repeated_column(Text)
  | joined_parcels(line: Size)
  | second_header(line: Size)

// The form in which names are compared, so that "Living Area" is living_area.
pub fn column_name(written: Str) -> Text {
  var name = ""
  for char in unicode.trim(written).chars {
    name.push_char(if char.is_space() { '_' } else { char.lower_ascii() })
  }

  name
}

// Fails unless exactly one column has this name.
pub fn Header.check_has(self, name: Str) {
  claim succeeds == (@names.count(it => it == name) == 1)

  match @names.count(it => it == name) {
    0 => fail Unusable.missing_column(name)
    1 => {}
    else => fail Unusable.repeated_column(name)
  }
}

// Returns a cell without the spaces around it, or none if it's blank or isn't there.
pub fn Header.cell(self, row: Row, name: Str) -> Str? {
  // It's this row's cell in the first column of that name.
  claim if not @names.any(it => it == name) { result is none }
  claim every position, heading in @names {
    if heading == name and every earlier in 0..position { @names[earlier] != name } {
      if position < row.cells.size and unicode.trim(row.cells[position]).size > 0 {
        result is some(found) and found == unicode.trim(row.cells[position])
      } else {
        result is none
      }
    }
  }

  position = try @names.find_where(it => it == name)
  text = unicode.trim(try row.cells.get(position))
  if text.is_empty() { none } else { text }
}

pub fn read(text: Str) -> SalesFile {
  // A file that was joined from several exports may have more than one kind of line ending.
  lf_text = text.replace("\r\n", "\n").replace("\r", "\n")
  var rows = read_rows(lf_text) catch problem { fail Unusable.not_csv(problem) }
  if rows.is_empty() { fail Unusable.empty }

  spans = rows.filter_map(row => span_of(row))
  headings = rows.remove(0)
  header = Header { names: names_in(headings) }
  for column in required_columns { header.check_has(column) }
  if header.names.has(id_column) { header.check_has(id_column) }

  if not spans.is_empty() { check_stray_quotes(header, headings, rows) }
  check_later_headers(header, rows)
  SalesFile { header, rows, spans }
}

fn names_in(row: Row) -> List<Text> { row.cells.map(cell => column_name(cell)) }

// Returns none for a row on one line.
fn span_of(row: Row) -> Span? {
  breaks = row.cells.sum(cell => cell.bytes.count(byte => byte == '\n'))
  if breaks > 0 { Span { first: row.line, last: row.line + breaks } } else { none }
}

fn strict_csv(lf_text: Str) -> Text {
  // A quote inside a cell, as in 12" main, shouldn't cost the analyst the whole file.
  leniency = csv.Leniency { quotes: :allow_bare, trim_around_quotes: true }
  var repairer = csv.Repairer.new(',', leniency, lf_text.size), strict = List<u8>()
  for line in lf_text.split('\n') {
    if repairer.is_in_quotes() {
      repairer.add(line, edit strict)
    } else {
      add_without_marks(line, piece => repairer.add(piece, edit strict))
    }

    repairer.add("\n", edit strict)
  }

  repairer.end(edit strict)
  strict.into_text() else panic("a repair only adds and drops ASCII")
}

fn read_rows(lf_text: Str) -> List<Row> {
  strict = strict_csv(lf_text)
  var reader = csv.reader(strict, ','), rows = List<Row>()
  while reader.next() {
    cells = copy reader.row
    is_blank = cells is [cell] and unicode.trim(cell).is_empty() and not cell.has('\n')
    if not is_blank { rows.push(Row { line: reader.line, cells }) }
  }

  rows
}
