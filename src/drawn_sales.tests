// Draws sales files of every shape, and knows what each row is without having to read it back.
import random

// The model's columns come first, in the order in which a report names their faults.
pub const model_columns: List<Text> = ["living_area", "lot_size", "age", "rooms", "sale_price"]

// What a cell holds, and what's wrong with that in a model's column.
pub data Cell { text: Text, fault: Text? = none }

// `cells` are by column. A ragged row has this many cells more than the header, or fewer.
pub data DrawnRow { cells: Map<Text, Cell>, surplus: Int }

// The seed decides the quoting, spacing, blank lines and line endings.
pub data DrawnFile { columns: List<Text>, rows: List<DrawnRow>, layout_seed: Int }

// `lines` has the line on which each row starts.
pub data Written { text: Text, lines: List<Int> }

const faulty_cells: List<Cell> = [
  Cell { text: "", fault: "is missing" },
  Cell { text: "n/a", fault: "isn't a number" },
  Cell { text: "250,000", fault: "isn't a number" },
  Cell { text: "NaN", fault: "isn't a number" },
  Cell { text: "-4", fault: "is negative" },
  Cell { text: "2e15", fault: "is out of range" },
  Cell { text: "1e-16", fault: "is out of range" },
]

// Some of these look like a part of a report.
const notes: List<Text> = [
  "",
  "12\" main",
  "\"as is\"",
  "a, b",
  "x\n\nFitted (1)\n 9  P9",
  "one\rtwo\r\nthree",
  "née",
]

// The number of the line on which the text ends.
pub fn last_line(text: Str) -> Int { 1 + text.count("\n") + text.count("\r") - text.count("\r\n") }

fn pick(edit rng: random.Rng, choices: [Text]) -> Text { choices[rng.below(choices.size)] }

fn draw_number(edit rng: random.Rng, column: Str) -> Cell {
  match rng.below(30) {
    0 | 1 => faulty_cells[rng.below(faulty_cells.size)]
    2 if column == "age" or column == "lot_size" => Cell { text: "0" }
    2 => Cell { text: "0", fault: "is zero" }
    else => Cell { text: "{1 + rng.below(9000)}.25" }
  }
}

fn draw_row(edit rng: random.Rng, id_count: Int) -> DrawnRow {
  var cells = Map<Text, Cell>()
  for column in model_columns { cells[column] = draw_number(edit rng, column) }
  id = "P{rng.below(id_count)}"
  cells["parcel_id"] = Cell { text: pick(edit rng, [id, id, id, id.lower_ascii(), ""]) }
  cells["year"] = Cell { text: pick(edit rng, ["2020", "2021", "2024", "2026", "2026", "", "old"]) }
  cells["note"] = Cell { text: pick(edit rng, notes) }
  DrawnRow { cells, surplus: if rng.below(10) == 0 { rng.below(7) - 4 } else { 0 } }
}

pub fn draw_file(seed: Int) -> DrawnFile {
  var rng = random.new(seed), columns = model_columns + ["year", "note"]
  if rng.below(5) > 0 { columns.push("parcel_id") }
  rng.shuffle(edit columns)

  row_count = rng.below(40)
  var rows = List<DrawnRow>()
  for _ in 0..row_count { rows.push(draw_row(edit rng, row_count)) }
  DrawnFile { columns, rows, layout_seed: seed }
}

// The row's cells in the file's order.
pub fn DrawnFile.cells_of(self, row: DrawnRow) -> List<Text> {
  List.filled_by(@columns.size + row.surplus, index => {
    if @columns.get(index) is some(column) { row.cells[column].text } else { "7" }
  })
}

const spaces: List<Text> = [" ", "\t", "\u{a0}", "\u{2009}", "\u{3000}"]

fn padded(edit rng: random.Rng, text: Str, choices: [Text]) -> Text {
  before = if rng.below(3) == 0 { pick(edit rng, choices) } else { "" }
  after = if rng.below(3) == 0 { pick(edit rng, choices) } else { "" }
  "{before}{text}{after}"
}

fn written_line(edit rng: random.Rng, cells: [Text]) -> Text {
  var written = List<Text>()
  for cell in cells {
    inner = padded(edit rng, cell, spaces)
    is_quoted = rng.below(5) == 0 or cell.has(',') or last_line(cell) > 1 or cell.starts_with("\"")
    quoted = padded(edit rng, "\"{inner.replace("\"", "\"\"")}\"", [" ", "\t"])
    written.push(if is_quoted { quoted } else { inner })
  }

  written.join(",")
}

pub fn DrawnFile.written(self) -> Written {
  var rng = random.new(@layout_seed), lines = List<Int>()
  var text = pick(edit rng, ["", "\u{feff}", "\n", " \n"])
  gap = pick(edit rng, spaces)
  headings = @columns.map(name => pick(edit rng, [name, name.upper_ascii().replace("_", gap)]))
  text.add(written_line(edit rng, headings))
  for row in @rows {
    if rng.below(10) == 0 { text.add("\n{pick(edit rng, spaces)}") }
    text.add(pick(edit rng, ["\n", "\n", "\r\n", "\r", "\n\n", "\r\n\r\n", "\r\r", "\n\r"]))
    lines.push(last_line(text))
    text.add(written_line(edit rng, @cells_of(row)))
  }

  text.add(pick(edit rng, ["", "\n", "\r", "\r\n\n"]))
  Written { text, lines }
}
