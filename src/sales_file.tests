import ./drawn_sales { DrawnFile, draw_file, last_line }

const names = "living_area,lot_size,age,rooms,sale_price"

test "columns are found by name, whatever their order, case and spaces" {
  file = read("\u{feff}Sale Price, ROOMS ,age,Lot Size,living_area\r\n9, 4 ,,2,1\r\n")
  expect file.header.cell(file.rows[0], "sale_price") == "9"
  expect file.header.cell(file.rows[0], "rooms") == "4"
  expect file.header.cell(file.rows[0], "age") is none
  expect file.header.cell(file.rows[0], "parcel_id") is none
}

test "every row is kept, with the line that it starts on" {
  file = read("{names},note\n\n1,2,3,4,5,\"two\nlines\"\n1,2\n,,,,,\n1,2,3,4,5,12\" main,7")
  expect file.rows.map(row => (Int(row.line), Int(row.cells.size)))
    == [(3, 6), (5, 2), (6, 6), (7, 7)]
}

test "spaces around a quoted cell are ignored" {
  file = read("{names},note\n1, 2, 3, 4, 5, \"Elm, east\" ")
  expect file.header.cell(file.rows[0], "note") == "Elm, east"
}

test "a line of spaces is blank" {
  expect read(" \n{names}\n\t \n1,2,3,4,5\n ").rows.map(row => Int(row.line)) == [4]
}

test "a lone CR ends a line, whatever ends the header" {
  file = read("{names}\n1,1,1,1,1\r2,2,2,2,2\r3,3,3,3,3\r")
  expect file.rows.map(row => (Int(row.line), Int(row.cells.size))) == [(2, 5), (3, 5), (4, 5)]
}

test "a lone CR between quotes counts as a line" {
  file = read("{names},note\r1,1,1,1,1,\"two\rlines\"\r2,2,2,2,2,\r")
  expect file.rows.map(row => Int(row.line)) == [2, 4]
}

test "a file without the model's columns is unusable" {
  expect read(each("", "\n\n")) fails :empty
  expect read("living_area,lot_size,age,sale_price") fails :missing_column("rooms")
  expect read("living_area,lot_size,age,rooms") fails :missing_column("sale_price")
  expect read("{names},Age") fails :repeated_column("age")
  expect read("parcel_id,{names},parcel_id") fails :repeated_column("parcel_id")
  expect read("{names},note,note,,").rows.is_empty()
}

test "a quote that isn't closed is refused, since it would swallow the later parcels" {
  expect read("{names}\n1,2,3,4,\"5\n1,2,3,4,5\n") fails :not_csv(csv.ParseError {
    line: 2,
    kind: :unclosed_quote,
  })
}

test "the header and each row of several lines have a span" {
  file = read("{names},\"a\nb\"\n1,1,1,1,1,\n\n\"1\n\",1,1,1,1,\"c\r\n\r\nd\"\n1,1,1,1,1,")
  expect file.spans == [Span { first: 1, last: 2 }, Span { first: 5, last: 8 }]
}

test "a byte order mark is ignored whatever the first name is, and however it's quoted" {
  first = each(`"age"`, ` "Age" `, "\"\u{feff}x\",age", `"Owner, name",age`, "\"Parcel\nID\",age")
  header = "\u{feff}{first},rooms,lot_size"
  export = "{header},living_area,sale_price\n1,1,1,1,1\n"
  _ = read(export + export)
  expect read(export + header) fails :second_header(line) and line == last_line(export)
}

test "marks are no part of a row's first cell, on either side of its quote" {
  marks = "\u{feff}".repeat(each(1, 2))
  first = each("{marks}A", "{marks}\"A\"", "{marks} \"A\"", "\"{marks}A\"")
  file = read("{marks}parcel_id,{names}\n{marks}\n{marks} \n{first},1,1,1,1,1\n{marks}")
  expect file.rows.map(row => (Int(row.line), "{file.header.cell(row, id_column) else ""}"))
    == [(4, "A")]
}

test "a mark that doesn't start a row is kept, even at the start of a line in a note" {
  file = read("note,{names}\n\"a\n\u{feff}b\",\u{feff}1,1,1,1,1\nc\u{feff},1,1,1,1,1")
  expect file.rows.map(row => row.cells[..2].join("|")) == ["a\n\u{feff}b|\u{feff}1", "c\u{feff}|1"]
}
