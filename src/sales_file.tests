import random
import ./drawn_sales { DrawnFile, draw_file, last_line }

const names = "living_area,lot_size,age,rooms,sale_price"

test "columns are found by name, whatever their order, case and spaces" {
  file = read("\u{feff}Sale Price, ROOMS ,age,Lot Size,living_area\r\n9, 4 ,,2,1\r\n")
  expect file.header.cell(file.rows[0], "sale_price") == "9"
  expect file.header.cell(file.rows[0], "rooms") == "4"
  expect file.header.cell(file.rows[0], "age") is none
  expect file.header.cell(file.rows[0], "parcel_id") is none
}

test "every row is kept, with the line that it starts on" {
  file = read("{names},note\n\n1,2,3,4,5,\"two\nlines\"\n1,2\n,,,,,\n1,2,3,4,5,12\" main,7")
  expect file.rows.map(row => (Int(row.line), Int(row.cells.size)))
    == [(3, 6), (5, 2), (6, 6), (7, 7)]
}

test "spaces around a quoted cell are ignored" {
  file = read("{names},note\n1, 2, 3, 4, 5, \"Elm, east\" ")
  expect file.header.cell(file.rows[0], "note") == "Elm, east"
}

test "a line of spaces is blank" {
  expect read(" \n{names}\n\t \n1,2,3,4,5\n ").rows.map(row => Int(row.line)) == [4]
}

test "a lone CR ends a line, whatever ends the header" {
  file = read("{names}\n1,1,1,1,1\r2,2,2,2,2\r3,3,3,3,3\r")
  expect file.rows.map(row => (Int(row.line), Int(row.cells.size))) == [(2, 5), (3, 5), (4, 5)]
}

test "a lone CR between quotes counts as a line" {
  file = read("{names},note\r1,1,1,1,1,\"two\rlines\"\r2,2,2,2,2,\r")
  expect file.rows.map(row => Int(row.line)) == [2, 4]
}

test "a file without the model's columns is unusable" {
  expect read(each("", "\n\n")) fails :empty
  expect read("living_area,lot_size,age,sale_price") fails :missing_column("rooms")
  expect read("living_area,lot_size,age,rooms") fails :missing_column("sale_price")
  expect read("{names},Age") fails :repeated_column("age")
  expect read("parcel_id,{names},parcel_id") fails :repeated_column("parcel_id")
  expect read("{names},note,note,,").rows.is_empty()
}

test "a quote that isn't closed is refused, since it would swallow the later parcels" {
  expect read("{names}\n1,2,3,4,\"5\n1,2,3,4,5\n") fails :not_csv(csv.ParseError {
    line: 2,
    kind: :unclosed_quote,
  })
}

test "ditto marks are refused, since they would join two parcels into one" {
  rows = each(
    ["id,note,{names}", "A,Elm,1,1,1,1,1", `B,",2,2,2,2,2`, `C,",3,3,3,3,3`],
    ["id,note,{names}", "A,Elm,1,1,1,1,1", `B,",2,,2,2,?`, "C,Oak,3,3,3,3,3", `D,",,,,,`],
    ["id,{names},note", "A,1,1,1,1,1,", `"B, east",2,2,2,2,2,"old`, `C,3,3,3,3,3,main is 12"`],
  )
  expect read(rows.join(each("\n", "\r\n", "\r"))) fails :joined_parcels(3)
}

test "ditto marks are refused even if their lines are faulty" {
  rows = each(
    ["id,note,{names}", `B,",2,,,,2`, `C,",3,3,3,3,3`],
    ["id,note,{names}", `B,",2,2,2,2,2`, `C,",,,,3,3`],
    ["id,note,{names}", `B,",2,2,2,2,250,000`, `C,",3,3,3,3,3`],
    ["id,{names}", `B,",",",2,2`, `C,",",",3,3`],
  )
  expect read(rows.join("\n")) fails :joined_parcels(2)
}

test "a quote in the header can't take in a parcel either" {
  expect read("{names},\"note\n1,1,1,1,1,\"\n2,2,2,2,2,") fails :joined_parcels(1)
  expect read("{names},\"sale\ndate\"\n1,1,1,1,1,").rows.size == 1
}

test "a note may have several lines, even if its commas line up with the columns" {
  file = read("living_area,lot_size,note,age,rooms,sale_price\n1,2,\"a,b,c,d\ne,f,g\",3,4,5")
  expect file.rows.map(row => row.cells.join("|")) == ["1|2|a,b,c,d\ne,f,g|3|4|5"]
}

test "a note isn't taken for ditto marks just because one end has a comma or a line break" {
  note = each("\n", "\nsold as is\n", "12 Elm St,\nSpringfield,", ", and\nso on", ", a,")
  expect read("{names},note\n1,2,3,4,5,\"{note}\"").rows[0].cells[5] == note
}

test "the header and each row of several lines have a span" {
  file = read("{names},\"a\nb\"\n1,1,1,1,1,\n\n\"1\n\",1,1,1,1,\"c\r\n\r\nd\"\n1,1,1,1,1,")
  expect file.spans == [Span { first: 1, last: 2 }, Span { first: 5, last: 8 }]
}

// Another export's columns: the same ones, or with two swapped, or with some lost or gained.
fn redrawn_columns(edit rng: random.Rng, columns: [Text]) -> List<Text> {
  var redrawn = copy columns
  for _ in 0..max(rng.below(5) - 2, 0) {
    position = rng.below(redrawn.size)
    match rng.below(3) {
      0 => redrawn.swap(position, rng.below(redrawn.size))
      1 => _ = redrawn.remove(position)
      else => redrawn.insert(position, "note")
    }
  }

  redrawn
}

test "joined exports are read just if they all have the same columns" (seed: u32) {
  var rng = random.new(seed), first_difference: Int? = none
  first = draw_file(seed)
  var text = first.written().text, row_lines = first.written().lines
  for _ in 0..3 {
    columns = redrawn_columns(edit rng, first.columns)
    export = DrawnFile { ..draw_file(rng.below(1_000_000)), columns }.written()
    text.add("\n")
    lines_above = last_line(text) - 1
    header_line = lines_above + if export.text.lines()[0].is_blank() { 2 } else { 1 }
    if first_difference is none and columns != first.columns { first_difference = header_line }
    row_lines.append([header_line] + export.lines.map(line => lines_above + line))
    text.add(export.text)
  }

  if first_difference is some(expected) {
    expect read(text) fails :second_header(line) and line == expected
  } else {
    expect read(text).rows.map(row => Int(row.line)) == row_lines
  }
}

test "a row is a header just if it has three of the five names" {
  var cells: List<Text> = ["parcel_id", "note"], count = 0
  for name in names.split(',') {
    copies = each(0..3)
    cells = List.filled(copies, "{name}") + cells
    if copies > 0 { count += 1 }
  }

  text = "{names}\n{each("", "\u{feff}")}{cells.join(",")}"
  if count >= 3 {
    expect read(text) fails :second_header(2)
  } else {
    expect read(text).rows.size == 1
  }
}

test "a byte order mark is ignored whatever the first name is, and however it's quoted" {
  first = each(`"age"`, ` "Age" `, "\"\u{feff}x\",age", `"Owner, name",age`, "\"Parcel\nID\",age")
  header = "\u{feff}{first},rooms,lot_size"
  export = "{header},living_area,sale_price\n1,1,1,1,1\n"
  _ = read(export + export)
  expect read(export + header) fails :second_header(line) and line == last_line(export)
}

test "a header is found at the end of a line that was never ended" {
  expect read("{names}\n1,1,1,1,1{names}\n2,2,2,2,2") fails :second_header(2)
}

test "a stray quote after a byte order mark can't hide a header" {
  text = [names, "\u{feff}\"1,1,1,1,1", "age,rooms,lot_size", "2,2,2,2,2"].join("\n")
  expect read(text) fails :not_csv(csv.ParseError { line: 2, kind: :unclosed_quote })
  expect read(text + "\"") fails :joined_parcels(2)
}

test "names in a note don't make a header" {
  note = "\"see\n{each("", "\u{feff}")}age,rooms,lot_size,\nabove\""
  expect read("{names},note\n1,1,1,1,1,{note}\n2,2,2,2,2,").rows.size == 2
}

test "marks are no part of a row's first cell, on either side of its quote" {
  marks = "\u{feff}".repeat(each(1, 2))
  first = each("{marks}A", "{marks}\"A\"", "{marks} \"A\"", "\"{marks}A\"")
  file = read("{marks}parcel_id,{names}\n{marks}\n{marks} \n{first},1,1,1,1,1\n{marks}")
  expect file.rows.map(row => (Int(row.line), "{file.header.cell(row, id_column) else ""}"))
    == [(4, "A")]
}

test "a mark that doesn't start a row is kept, even at the start of a line in a note" {
  file = read("note,{names}\n\"a\n\u{feff}b\",\u{feff}1,1,1,1,1\nc\u{feff},1,1,1,1,1")
  expect file.rows.map(row => row.cells[..2].join("|")) == ["a\n\u{feff}b|\u{feff}1", "c\u{feff}|1"]
}

test "marks don't disguise ditto marks whose lines are faulty" {
  expect read("note,{names}\n\",2,,,,2\n\u{feff}\",3,,,,3") fails :joined_parcels(2)
}
