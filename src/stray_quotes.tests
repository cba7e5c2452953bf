test "ditto marks are refused, since they would join two parcels into one" {
  rows = each(
    ["id,note,{names}", "A,Elm,1,1,1,1,1", `B,",2,2,2,2,2`, `C,",3,3,3,3,3`],
    ["id,note,{names}", "A,Elm,1,1,1,1,1", `B,",2,,2,2,?`, "C,Oak,3,3,3,3,3", `D,",,,,,`],
    ["id,{names},note", "A,1,1,1,1,1,", `"B, east",2,2,2,2,2,"old`, `C,3,3,3,3,3,main is 12"`],
  )
  expect read(rows.join(each("\n", "\r\n", "\r"))) fails :joined_parcels(3)
}

test "ditto marks are refused even if their lines are faulty" {
  rows = each(
    ["id,note,{names}", `B,",2,,,,2`, `C,",3,3,3,3,3`],
    ["id,note,{names}", `B,",2,2,2,2,2`, `C,",,,,3,3`],
    ["id,note,{names}", `B,",2,2,2,2,250,000`, `C,",3,3,3,3,3`],
    ["id,{names}", `B,",",",2,2`, `C,",",",3,3`],
  )
  expect read(rows.join("\n")) fails :joined_parcels(2)
}

test "a quote in the header can't take in a parcel either" {
  expect read("{names},\"note\n1,1,1,1,1,\"\n2,2,2,2,2,") fails :joined_parcels(1)
  expect read("{names},\"sale\ndate\"\n1,1,1,1,1,").rows.size == 1
}

test "a note may have several lines, even if its commas line up with the columns" {
  file = read("living_area,lot_size,note,age,rooms,sale_price\n1,2,\"a,b,c,d\ne,f,g\",3,4,5")
  expect file.rows.map(row => row.cells.join("|")) == ["1|2|a,b,c,d\ne,f,g|3|4|5"]
}

test "a note isn't taken for ditto marks just because one end has a comma or a line break" {
  note = each("\n", "\nsold as is\n", "12 Elm St,\nSpringfield,", ", and\nso on", ", a,")
  expect read("{names},note\n1,2,3,4,5,\"{note}\"").rows[0].cells[5] == note
}

test "marks don't disguise ditto marks whose lines are faulty" {
  expect read("note,{names}\n\",2,,,,2\n\u{feff}\",3,,,,3") fails :joined_parcels(2)
}
