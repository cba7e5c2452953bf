// The terms in which screening's claims are written. They share none of its constants or checks.
part of screening

spec fn number_in(header: Header, row: Row, column: Str) -> F64? {
  (try header.cell(row, column)).to_float()
}

// What's wrong with one of a parcel's five numbers, by the rules in NOTES.md.
spec fn fault_in(header: Header, row: Row, column: Str) -> Fault? {
  if header.cell(row, column) is none { return :missing }
  number = number_in(header, row, column) else return :not_a_number
  if 1e-15 <= number <= 1e15 { return none }
  if number == 0 {
    return if column == "lot_size" or column == "age" { none } else { :zero }
  }

  if number < 0 { :negative } else { :out_of_range }
}

spec fn is_faulty_number(header: Header, row: Row, reason: Reason) -> Bool {
  reason is :field(column, fault)
    and column is "living_area" | "lot_size" | "age" | "rooms" | "sale_price"
    and fault_in(header, row, column) == some(fault)
}

// Whether the row's cell in this column is valid, and is this number.
spec fn holds(header: Header, row: Row, column: Str, number: F64) -> Bool {
  fault_in(header, row, column) is none and identical(number_in(header, row, column), some(number))
}

// Whether the row is whole, holds this sale's numbers and meets the condition.
pub spec fn offers(header: Header, row: Row, condition: Condition?, sale: Sale) -> Bool {
  row.cells.size == header.names.size
    and holds(header, row, "living_area", sale.features.living_area)
    and holds(header, row, "lot_size", sale.features.lot_size)
    and holds(header, row, "age", sale.features.age)
    and holds(header, row, "rooms", sale.features.rooms)
    and holds(header, row, "sale_price", sale.price)
    and if condition is some(wanted) { wanted.answer(header, row) == some(true) }
}

// Whether this is a true reason to exclude the row, whatever the other rows hold.
spec fn is_reason(header: Header, row: Row, condition: Condition?, reason: Reason) -> Bool {
  if row.cells.size < header.names.size {
    return reason is :field(column, :cut_off) and header.names[row.cells.size..].has(column)
  }

  if row.cells.size > header.names.size {
    return reason is :field(column, :overrun) and column == header.names[header.names.size - 1]
  }

  if condition is some(wanted) and wanted.objects(header, row, reason) { return true }
  is_faulty_number(header, row, reason)
}

// Whether these are all of the true reasons to exclude the row, and no others.
spec fn explains(header: Header, row: Row, condition: Condition?, reasons: [Reason]) -> Bool {
  (every reason in reasons { is_reason(header, row, condition, reason) }) and every reason: Reason {
    if is_reason(header, row, condition, reason) { reasons.has(reason) }
  }
}

pub spec fn labels(header: Header, row: Row, label: Label) -> Bool {
  label.line == row.line and label.id == header.cell(row, "parcel_id")
}

// Whether the row's only fault, and the only reason given, is that its parcel is among these.
spec fn repeats(
  header: Header,
  row: Row,
  condition: Condition?,
  reasons: [Reason],
  accepted: [Parcel],
) -> Bool {
  reasons == [Reason.field("parcel_id", :repeated)]
    and explains(header, row, condition, [])
    and header.cell(row, "parcel_id") is some(id)
    and accepted.any(parcel => parcel.label.id == some(id))
}

// The sale that a row offers, if it's usable.
pub spec fn sale_in(header: Header, row: Row, condition: Condition?) -> Sale? {
  opaque

  features = Features {
    living_area: try number_in(header, row, "living_area"),
    lot_size: try number_in(header, row, "lot_size"),
    age: try number_in(header, row, "age"),
    rooms: try number_in(header, row, "rooms"),
  }

  sale = Sale { features, price: try number_in(header, row, "sale_price") }
  if offers(header, row, condition, sale) { sale } else { none }
}

// The first usable row of each parcel, in the file's order.
pub spec fn first_usable(header: Header, rows: [Row], condition: Condition?) -> [Parcel] {
  row = rows.last() else return []
  earlier = first_usable(header, rows[..rows.size - 1], condition)
  id = header.cell(row, "parcel_id")
  if id is not none and earlier.any(parcel => parcel.label.id == id) { return earlier }
  sale = sale_in(header, row, condition) else return earlier
  earlier + [Parcel { label: Label { line: row.line, id }, sale }]
}
