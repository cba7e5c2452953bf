import ./drawn_sales { Cell, draw_file }

fn reviewed(text: Str, penalty: Penalty, where_typed: Str? = none) -> Review {
  wanted = where_typed.map(typed => condition.parse(typed))
  review(sales_file.read(text), Settings { penalty, threshold: 3, condition: wanted })
}

// The second condition reads the price, but lets in both the old one and the new.
test "changing one price cell moves every prediction but that parcel's" (seed: u32, choice: u8) {
  penalty = each(0.0, 1.0)
  where_typed: Str? = each(none, "sale_price < 1e9 or sale_price = 1e15")
  var file = draw_file(seed)
  before = reviewed(file.written().text, penalty, where_typed) catch Refused(_) { return }

  changed = Int(choice) % before.fitted.size
  line = before.fitted[changed].parcel.label.line
  row = file.written().lines.find(line) else panic("no row starts on this line")
  price = each(0.01, 1e15)
  file.rows[row].cells["sale_price"] = Cell { text: "{price}" }
  after = reviewed(file.written().text, penalty, where_typed)

  expect after.fitted[changed].parcel.sale.price == price
  expect after.fitted.size == before.fitted.size and after.excluded == before.excluded
  for index, appraisal in after.fitted {
    expect (appraisal.estimate == before.fitted[index].estimate) == (index == changed)
  }
}

test "the prices on a parcel's other rows change nothing" {
  rows = """
    parcel_id,living_area,lot_size,age,rooms,sale_price
    A,1000,5000,10,,PRICE
    A,1000,5000,10,4,100
    B,2000,4000,30,6,200
    A,1000,5000,11,4,PRICE
    C,3000,7000,20,9,400
    """
  expect reviewed(rows.replace("PRICE", each("1e15", "")), 1).fitted
    == reviewed(rows.replace("PRICE", "100"), 1).fitted
}
