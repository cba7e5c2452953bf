// The sales that the command's tests start from, so that each test need show only what it changes.

// A sales file with no commas inside its cells. A row is known by its first cell.
pub type Sheet { pub readonly lines: List<Text> }

pub Sheet is Shown {
  fn text(self) -> Text { @lines.join("\n") }
}

fn Sheet.of(text: Str) -> Sheet { Sheet { lines: text.lines().map(line => "{line}") } }

// E-106 sold for far less than the others imply.
pub const eight_sales = Sheet.of("""
  parcel_id,living_area,lot_size,age,rooms,sale_price
  E-101,1420,5200,48,6,228000
  E-102,1880,6400,35,7,297500
  E-103,1150,4800,62,5,166000
  E-104,2340,8100,12,8,391000
  E-105,1610,7300,41,6,249000
  E-106,1850,6300,33,7,189000
  E-107,1290,6100,55,6,211500
  E-108,2720,9400,6,9,446000
  """)

// None of these is an outlier.
pub const ten_sales = Sheet.of("""
  parcel_id,living_area,lot_size,age,rooms,sale_price
  A,1420,5200,48,6,228000
  B,1880,6400,35,7,297500
  C,1150,4800,62,5,166000
  D,2340,8100,12,8,391000
  E,1610,7300,41,6,249000
  F,1290,6100,55,6,201500
  G,2720,9400,6,9,446000
  H,1530,4500,18,5,262000
  I,1970,8800,67,8,291000
  J,2180,6700,29,7,338500
  """)

const roll_file: [u8] = embed "../../examples/roll.csv"

// E-1 to E-8 in Elmwood and R-1 to R-7 in Riverside sold lately. E-5 is assessed far too high.
pub const roll = Sheet.of(roll_file.utf8_lossy())

pub const elmwood_roll = roll.up_to("E-8")

fn cells_of(line: Str) -> List<Text> { line.split(',').map(cell => "{cell}") }

fn Sheet.place_of(self, id: Str) -> Int {
  @lines.find_where(line => line.cut(',').0 == id) else panic("no row has this id")
}

fn Sheet.position_of(self, column: Str) -> Int {
  cells_of(@lines[0]).find(column) else panic("no column has this name")
}

pub fn Sheet.header(self) -> Text { @lines[0] }

pub fn Sheet.row(self, id: Str) -> Text { @lines[@place_of(id)] }

// The lines from one row to another, including both.
pub fn Sheet.rows(self, first: Str, last: Str) -> Text {
  @lines[@place_of(first)..@place_of(last) + 1].join("\n")
}

// Keeps the header, this row and those between.
pub fn Sheet.up_to(self, last: Str) -> Sheet { Sheet { lines: @lines[..@place_of(last) + 1] } }

pub fn Sheet.with_cell(self, id: Str, column: Str, cell: Str) -> Sheet {
  var lines = @lines, cells = cells_of(@row(id))
  cells[@position_of(column)] = cell
  lines[@place_of(id)] = cells.join(",")
  Sheet { lines }
}

// Adds a column that holds the usual cell in every row, except those whose ids are given another.
pub fn Sheet.with_column(self, heading: Str, usual: Str, unusual: [(Str, Str)] = []) -> Sheet {
  var cells = List<Text>.filled(@lines.size, usual)
  cells[0] = heading
  for (id, cell) in unusual { cells[@place_of(id)] = cell }
  Sheet { lines: List.filled_by(cells.size, place => "{@lines[place]},{cells[place]}") }
}

// Adds the columns of a table that starts with parcel_id, and has a row for each of the sheet's.
pub fn Sheet.with_columns(self, added: Str) -> Sheet {
  other = Sheet.of(added)
  Sheet {
    lines: @lines.map(line => {
      id = line.cut(',').0
      "{line}{other.row(id).trim_prefix(id)}"
    }),
  }
}

// Gives the rows new ids, which count up from `first`.
pub fn Sheet.numbered(self, prefix: Str, first: Int) -> Sheet {
  var sheet = self
  for index, line in @lines[1..] {
    sheet = sheet.with_cell(line.cut(',').0, "parcel_id", "{prefix}{first + index}")
  }

  sheet
}
