import random
import ./drawn_sales { DrawnFile, draw_file, last_line }

// Another export's columns: the same ones, or with two swapped, or with some lost or gained.
fn redrawn_columns(edit rng: random.Rng, columns: [Text]) -> List<Text> {
  var redrawn = copy columns
  for _ in 0..max(rng.below(5) - 2, 0) {
    position = rng.below(redrawn.size)
    match rng.below(3) {
      0 => redrawn.swap(position, rng.below(redrawn.size))
      1 => _ = redrawn.remove(position)
      else => redrawn.insert(position, "note")
    }
  }

  redrawn
}

test "joined exports are read just if they all have the same columns" (seed: u32) {
  var rng = random.new(seed), first_difference: Int? = none
  first = draw_file(seed)
  var text = first.written().text, row_lines = first.written().lines
  for _ in 0..3 {
    columns = redrawn_columns(edit rng, first.columns)
    export = DrawnFile { ..draw_file(rng.below(1_000_000)), columns }.written()
    text.add("\n")
    lines_above = last_line(text) - 1
    header_line = lines_above + if export.text.lines()[0].is_blank() { 2 } else { 1 }
    if first_difference is none and columns != first.columns { first_difference = header_line }
    row_lines.append([header_line] + export.lines.map(line => lines_above + line))
    text.add(export.text)
  }

  if first_difference is some(expected) {
    expect read(text) fails :second_header(line) and line == expected
  } else {
    expect read(text).rows.map(row => Int(row.line)) == row_lines
  }
}

test "a row is a header just if it has three of the five names" {
  var cells: List<Text> = ["parcel_id", "note"], count = 0
  for name in names.split(',') {
    copies = each(0..3)
    cells = List.filled(copies, "{name}") + cells
    if copies > 0 { count += 1 }
  }

  text = "{names}\n{each("", "\u{feff}")}{cells.join(",")}"
  if count >= 3 {
    expect read(text) fails :second_header(2)
  } else {
    expect read(text).rows.size == 1
  }
}

test "a header is found at the end of a line that was never ended" {
  expect read("{names}\n1,1,1,1,1{names}\n2,2,2,2,2") fails :second_header(2)
}

test "a stray quote after a byte order mark can't hide a header" {
  text = [names, "\u{feff}\"1,1,1,1,1", "age,rooms,lot_size", "2,2,2,2,2"].join("\n")
  expect read(text) fails :not_csv(csv.ParseError { line: 2, kind: :unclosed_quote })
  expect read(text + "\"") fails :joined_parcels(2)
}

test "names in a note don't make a header" {
  note = "\"see\n{each("", "\u{feff}")}age,rooms,lot_size,\nabove\""
  expect read("{names},note\n1,1,1,1,1,{note}\n2,2,2,2,2,").rows.size == 2
}
