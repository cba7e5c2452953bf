import ./condition
import ./samples { sale, sold_parcel }

const names = "parcel_id,living_area,lot_size,age,rooms,sale_price"

fn screened(rows: Str, where_typed: Str? = none) -> Screened {
  wanted = where_typed.map(typed => condition.parse(typed))
  screen(sales_file.read("{names}\n{rows}"), Criteria { condition: wanted })
}

// Returns the reasons in words, for a file of one row.
fn reasons_for(row: Str, where_typed: Str? = none) -> Text {
  screened(row, where_typed).excluded
    .flat_map(it => it.reasons.map(reason => reason.describe()))
    .join("; ")
}

test "a sound row is accepted with its numbers in the right fields" {
  parcel = sold_parcel(2, sale(1500, 6000.5, 12, 7, 310_000))
  expect screened("A,1500,6000.5,12,7,3.1e5").accepted
    == [Parcel { ..parcel, label: Label { line: 2, id: "A" } }]
}

test "a parcel needs no id, no lot and no age" {
  expect screened(",900,0,0,3,1000").accepted == [sold_parcel(2, sale(900, 0, 0, 3, 1000))]
}

test "every faulty field is named" {
  expect reasons_for("A, ,big,-1,0,1e16")
    == "living_area is missing; lot_size isn't a number; age is negative; rooms is zero; "
      + "sale_price is out of range"
  expect reasons_for("A,0,1,1,1,0") == "living_area is zero; sale_price is zero"
  expect reasons_for("A,1,1e-16,1,1,1") == "lot_size is out of range"
  expect reasons_for("A,1,1e-15,1,1,1e15") == ""
}

test "only plain numbers are numbers" {
  price = each("NaN", "inf", "$5", "\"250,000\"", "5 5", "1e999")
  expect reasons_for("A,1,1,1,1,{price}") == "sale_price isn't a number"
}

test "a ragged row is excluded, though its cells are numbers" {
  expect reasons_for("A,1,1,1,1,250,000") == "sale_price is followed by extra cells"
  expect reasons_for("A,1,1,1")
    == "rooms is missing, as the row is short; sale_price is missing, as the row is short"
}

test "a header's trailing comma doesn't leave a reason without a subject" {
  file = sales_file.read("{names},\nA,1,1,1,1,1\nB,1,1,1,1,1,,")
  expect screen(file, Criteria {}).excluded
      .flat_map(it => it.reasons.map(reason => reason.describe()))
    == [
      "a column with no name is missing, as the row is short",
      "a column with no name is followed by extra cells",
    ]
}

test "a row has to be sound and meet the condition" {
  expect reasons_for("A,1,1,9,1,1", "age < 10") == ""
  expect reasons_for("A,1,1,10,1,1", "age < 10") == "outside the condition on age"
  expect reasons_for("A,1,1,9,,1", "age < 10") == "rooms is missing"
  expect reasons_for("A,1,1,,1,1", "age < 10") == "age is missing; outside the condition on age"
}

test "a parcel with several rows is fitted from its first usable one" {
  rows = "A,1,1,1,1,\nA,1,1,50,1,1\nA,1,1,1,1,2\n A ,1,1,1,1,3\n,1,1,1,1,4\n,1,1,1,1,5"
  expect screened(rows, "age < 10").accepted.filter_map(it => it.price()) == [2.0, 4.0, 5.0]
  expect reasons_for(rows, "age < 10")
    == "sale_price is missing; outside the condition on age; "
      + "parcel_id is already in the fit, from an earlier line"
}

test "a no-break space doesn't make a second parcel of an id" {
  expect reasons_for("A,1,1,1,1,1\nA\u{a0},1,1,1,1,1")
    == "parcel_id is already in the fit, from an earlier line"
}

fn screened_roll(rows: [Str], criteria: Criteria) -> Screened {
  screen(sales_file.read("{names},town\n{rows.join("\n")}"), criteria)
}

// Returns each excluded row's line and reasons.
fn exclusions(rows: [Str], criteria: Criteria) -> List<Text> {
  screened_roll(rows, criteria).excluded
    .map(it => "{it.label.line}: {it.reasons.map(reason => reason.describe()).join("; ")}")
}

test "groups are compared as ids are" {
  rows = ["Elm", " Elm\u{a0}", "elm", "01", "1"].map(town => ",1,1,1,1,1,{town}")
  expect screened_roll(rows.map(row => row[..]), Criteria { by: "town" }).accepted
      .filter_map(it => it.group)
    == ["Elm", "Elm", "elm", "01", "1"]
}

test "a blank group is named once, after the numbers' faults and before the condition's" {
  criteria = Criteria { by: "town", condition: condition.parse(`age < 5 and town = "Elm"`) }
  expect exclusions(["A,1,,9,1,x, "], criteria) == [
    "2: lot_size is missing; sale_price isn't a number; town is missing; "
      + "outside the condition on age, town",
  ]
  expect exclusions(["A,1,1,,1,1,Elm"], Criteria { by: "age" }) == ["2: age is missing"]
}

test "a parcel's row is chosen across the groups" {
  rows = ["A,1,1,1,1,1,", "A,1,1,1,1,2,Elm", "A,1,1,1,1,3,Oak"]
  expect exclusions(rows, Criteria { by: "town" })
    == ["2: town is missing", "4: parcel_id is taken from line 3"]
}

test "an assessed cell that wouldn't be a valid price excludes nothing, and isn't judged" {
  cell = each("", "0", "-5", "exempt", "2e15", "1e-16")
  [parcel] = screened_roll(["A,1,1,1,1,9,{cell}"], Criteria { assessed: "town" }).accepted
    else panic("the row was excluded")
  expect parcel.judged is none
}

test "an assessed value of zero isn't judged, even in a column that may hold zero" {
  rows = ["A,1,0,1,1,9,", "B,1,7,1,1,9,"]
  expect screened_roll(rows, Criteria { assessed: "lot_size" }).accepted.map(it => it.judged)
    == [none, some(7.0)]
}

test "a row is unsold only if a blank or zero price is its only fault" {
  criteria = Criteria { assessed: "rooms", by: "town", condition: condition.parse("age < 5") }
  rows = [
    "A,1,1,1,1,,Elm", "B,1,1,1,1,-0.0,Elm", "C,1,1,1,1,-1,Elm", "D,1,1,1,0,0,Elm", "E,1,1,1,1,,",
    "F,1,1,9,1,0,Elm", "G,1,1,1,1",
  ]
  expect screened_roll(rows, criteria).accepted.map(it => it.is_sold()) == [false, false]
  expect exclusions(rows, criteria) == [
    "4: sale_price is negative",
    "5: rooms is zero; sale_price is zero",
    "6: sale_price is missing; town is missing",
    "7: sale_price is zero; outside the condition on age",
    "8: sale_price is missing, as the row is short; town is missing, as the row is short",
  ]
}

test "a parcel is taken from its first sale, or else from its first unsold row" {
  rows = ["A,1,1,1,1,,", "B,1,1,1,1,0,", "A,1,1,1,1,5,", "B,1,1,1,1,,", "A,1,1,1,1,6,"]
  expect exclusions(rows, Criteria { assessed: "town" }) == [
    "2: parcel_id is taken from line 4",
    "5: parcel_id is taken from line 3",
    "6: parcel_id is taken from line 4",
  ]
}

test "the test of sales is asked only of otherwise usable ones" {
  criteria = Criteria {
    assessed: "rooms",
    condition: condition.parse("age < 5"),
    sales: condition.parse("town > 2024"),
  }

  rows = [
    "A,1,1,1,1,5,2025", "B,1,1,1,1,6,2020", "C,1,1,1,1,7,", "D,1,1,1,1,,soon", "E,1,1,1,1,8,soon",
    "F,1,1,1,,9,soon", "G,1,1,9,1,9,soon",
  ]
  expect screened_roll(rows, criteria).accepted.map(it => it.standing)
    == [:sold(5), :unsold(6.0), :unsold(7.0), :unsold(none)]
  expect exclusions(rows, criteria) == [
    "6: town isn't a number; can't test the condition on town",
    "7: rooms is missing",
    "8: outside the condition on age",
  ]
}
