// Splits a sales file, which is CSV with a header, into rows. It doesn't judge what they hold.
import csv
import ./features { Feature }

pub const id_column = "parcel_id"
pub const price_column = "sale_price"

// `line` is where the row starts, counted from 1. A row may have too few or too many cells.
pub data Row { line: Size, cells: List<Text> }

pub data Header { names: List<Text> } where names.size > 0

pub data SalesFile { header: Header, rows: List<Row> }

pub type Unusable = empty | not_csv(csv.ParseError) | missing_column(Text) | repeated_column(Text)

// The form in which names are compared, so that "Living Area" is living_area.
pub fn column_name(written: Str) -> Text { written.trim().lower_ascii().replace(" ", "_") }

// Fails unless exactly one column has this name.
pub fn Header.check_has(self, name: Str) {
  match @names.count(it => it == name) {
    0 => fail Unusable.missing_column(name)
    1 => {}
    else => fail Unusable.repeated_column(name)
  }
}

// Returns a cell without the spaces around it, or none if it's blank or isn't there.
pub fn Header.cell(self, row: Row, name: Str) -> Str? {
  position = try @names.find_where(it => it == name)
  text = (try row.cells.get(position)).trim()
  if text.is_empty() { none } else { text }
}

pub fn read(text: Str) -> SalesFile {
  var rows = read_rows(text) catch problem { fail Unusable.not_csv(problem) }
  if rows.is_empty() { fail Unusable.empty }

  header = Header { names: rows.remove(0).cells.map(cell => column_name(cell)) }
  for feature in Feature.all { header.check_has(feature.name) }
  header.check_has(price_column)
  if header.names.has(id_column) { header.check_has(id_column) }
  SalesFile { header, rows }
}

fn read_rows(text: Str) -> List<Row> {
  // A quote inside a cell, as in 12" main, shouldn't cost the analyst the whole file.
  strict = csv.repair(text, ',', csv.Leniency { quotes: :allow_bare, allow_lone_cr: true })
  var reader = csv.reader(strict, ','), rows = List<Row>()
  while reader.next() { rows.push(Row { line: reader.line, cells: reader.row }) }
  rows
}
