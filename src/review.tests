import ./condition
import ./drawn_sales { Cell, DrawnFile, draw_file }
import ./features { Feature }
import ./samples { market }
import ./trim

fn reviewed(text: Str, penalty: ridge.Penalty, where_typed: Str? = none) -> Review {
  wanted = where_typed.map(typed => condition.parse(typed))
  review(sales_file.read(text), Settings {
    method: Method { penalty },
    threshold: 3,
    criteria: Criteria { condition: wanted },
  })
}

// The second condition reads the price, but lets in both the old one and the new.
test "changing one price cell moves every prediction but that parcel's" (seed: u32, choice: u8) {
  penalty = each(0.0, 1.0)
  where_typed: Str? = each(none, "sale_price < 1e9 or sale_price = 1e15")
  var file = draw_file(seed)
  before = reviewed(file.written().text, penalty, where_typed) catch Refused(_) { return }

  changed = Int(choice) % before.fitted.size
  line = before.fitted[changed].parcel.label.line
  row = file.written().lines.find(line) else panic("no row starts on this line")
  price = each(0.01, 1e15)
  file.rows[row].cells["sale_price"] = Cell { text: "{price}" }
  after = reviewed(file.written().text, penalty, where_typed)

  expect after.fitted[changed].parcel.price() == price
  expect after.fitted.size == before.fitted.size and after.excluded == before.excluded
  for index, appraisal in after.fitted {
    expect (appraisal.estimate == before.fitted[index].estimate) == (index == changed)
  }
}

test "with trimming too, a price cell doesn't move its own prediction" (seed: u16, choice: u8) {
  sales = market(seed, each(30, 31))
  changed = Int(choice) % sales.size
  settings = Settings {
    method: Method { penalty: 1, trim: 1.15 },
    threshold: 3,
    criteria: Criteria {},
  }

  estimates = [sales[changed].price, 1, 1e15].map(price => {
    var text = "living_area,lot_size,age,rooms,sale_price\n"
    for index, sale in sales {
      for feature in Feature.all { text.add("{sale.features.get(feature)},") }
      text.add("{if index == changed { price } else { sale.price }}\n")
    }

    review(sales_file.read(text), settings).fitted[changed].estimate
  })

  expect estimates.all(it => it == estimates[0])
}

test "the prices on a parcel's other rows change nothing" {
  rows = """
    parcel_id,living_area,lot_size,age,rooms,sale_price
    A,1000,5000,10,,PRICE
    A,1000,5000,10,4,100
    B,2000,4000,30,6,200
    A,1000,5000,11,4,PRICE
    C,3000,7000,20,9,400
    """
  expect reviewed(rows.replace("PRICE", each("1e15", "")), 1).fitted
    == reviewed(rows.replace("PRICE", "100"), 1).fitted
}

// The years make the groups, and the notes hold the assessed values.
fn reviewed_roll(file: DrawnFile, factor: trim.Factor?) -> Review {
  criteria = Criteria { by: "year", assessed: "note", sales: condition.parse("age < 7000") }
  review(sales_file.read(file.written().text), Settings {
    method: Method { penalty: 1, trim: factor },
    threshold: 3,
    criteria,
  })
}

// A fitted parcel's new price can leave a small group with too few sales that aren't wild.
fn has_too_few_sales(watched: Appraisal, excluded: [Excluded]) -> Bool {
  watched.parcel.is_sold() and excluded.has(Excluded {
    label: watched.parcel.label,
    reasons: [:field("year", :too_few_sales)],
  })
}

test "a prediction ignores assessed values, other groups, unsold parcels and its own prices" (
  seed: u32,
  choice: u8,
) {
  var file = draw_file(seed)
  for edit row in file.rows { row.cells["note"] = Cell { text: "4000" } }
  factor: trim.Factor? = each(none, 3.0)
  before = reviewed_roll(file, factor) catch Refused(_) { return }
  valued = before.fitted + before.unsold
  watched = valued[Int(choice) % valued.size]
  peers = before.fitted
    .filter(it => it.parcel.group == watched.parcel.group and it != watched)
    .map(it => Int(it.parcel.label.line))

  lines = file.written().lines
  for index, edit row in file.rows {
    row.cells["note"] = Cell { text: if index % 2 == 0 { "exempt" } else { "{index}e9" } }
    if row.cells["sale_price"].fault is none and not peers.has(lines[index]) {
      row.cells["sale_price"] = Cell { text: "1e15" }
    }
  }

  after = reviewed_roll(file, factor) catch Refused(failure) {
    expect factor is not none and has_too_few_sales(watched, failure.excluded)
    return
  }

  if factor is not none and has_too_few_sales(watched, after.excluded) { return }

  same = (after.fitted + after.unsold).filter(it => it.parcel.label == watched.parcel.label)
  expect same.map(it => it.estimate) == [watched.estimate]
}

// What ridge regression minimizes, if each feature is scaled to a standard deviation of 1.
fn objective(found: Review, intercept: F64, coefficient: fn(Feature) -> F64) -> F64 {
  sales = found.fitted.filter_map(it => it.parcel.sale())
  var total = 0.0
  for sale in sales {
    prediction = intercept + Feature.all.map(it => coefficient(it) * sale.features.get(it)).sum()
    total += (sale.price - prediction).powi(2)
  }

  for feature in Feature.all {
    values = sales.map(it => it.features.get(feature))
    mean = values.sum() / F64(values.size)
    variance = values.map(value => (value - mean).powi(2)).sum() / F64(values.size)
    total += found.settings.method.penalty * variance * coefficient(feature).powi(2)
  }

  total
}

test "no nearby model suits the fitted parcels better, at the penalty that's shown" (seed: u32) {
  text = draw_file(seed).written().text
  found = reviewed(text, each(0.0, 0.01, 5.0), "year >= 2021") catch Refused(_) { return }
  :whole(model) = found.models else panic("no groups were asked for")
  (intercept, coefficients) = (model.intercept(), model.coefficients)
  least = objective(found, intercept, it => coefficients.get(it))

  // Each step moves a typical prediction by about a dollar.
  for step in [-1.0, 1.0] {
    expect objective(found, intercept + step, it => coefficients.get(it)) > least
    for moved in Feature.all {
      nudged = objective(found, intercept, it => {
        coefficients.get(it) + if it == moved { step / 5000 } else { 0.0 }
      })

      expect nudged >= least  // They tie if the feature is zero in every parcel.
    }
  }
}
