// The terms in which screening's claims are written. They share none of its constants or checks.
part of screening

spec fn number_in(header: Header, row: Row, column: Str) -> F64? {
  (try header.cell(row, column)).to_float()
}

// What's wrong with one of a parcel's five numbers, by the rules in NOTES.md.
spec fn fault_in(header: Header, row: Row, column: Str) -> Fault? {
  if header.cell(row, column) is none { return :missing }
  number = number_in(header, row, column) else return :not_a_number
  if 1e-15 <= number <= 1e15 { return none }
  if number == 0 {
    return if column == "lot_size" or column == "age" { none } else { :zero }
  }

  if number < 0 { :negative } else { :out_of_range }
}

spec fn is_faulty_number(header: Header, row: Row, reason: Reason) -> Bool {
  reason is :field(column, fault)
    and column is "living_area" | "lot_size" | "age" | "rooms" | "sale_price"
    and fault_in(header, row, column) == some(fault)
}

// Whether the row's cell in this column is valid, and is this number.
spec fn holds(header: Header, row: Row, column: Str, number: F64) -> Bool {
  fault_in(header, row, column) is none and identical(number_in(header, row, column), some(number))
}

spec fn value_in(header: Header, row: Row, column: Str) -> F64? {
  number = try number_in(header, row, column)
  if 1e-15 <= number <= 1e15 { number } else { none }
}

spec fn judged_in(header: Header, row: Row, criteria: Criteria) -> F64? {
  value_in(header, row, criteria.assessed else "sale_price")
}

// Whether the row is sold or unsold, or none if its price or the test of its sale rules out both.
spec fn standing_in(header: Header, row: Row, criteria: Criteria) -> Standing? {
  match fault_in(header, row, "sale_price") {
    none => {
      price = try number_in(header, row, "sale_price")
      wanted = criteria.sales else return :sold(price)
      if try wanted.answer(header, row) { :sold(price) } else { :unsold(price) }
    }
    some(:missing | :zero) if criteria.assessed is not none => :unsold(none)
    else => none
  }
}

spec fn group_in(header: Header, row: Row, criteria: Criteria) -> Str? {
  header.cell(row, try criteria.by)
}

// Whether the row is whole, has its features and its group, and meets the condition.
spec fn is_sound(header: Header, row: Row, criteria: Criteria) -> Bool {
  row.cells.size == header.names.size
    and fault_in(header, row, "living_area") is none
    and fault_in(header, row, "lot_size") is none
    and fault_in(header, row, "age") is none
    and fault_in(header, row, "rooms") is none
    and (criteria.by is none or group_in(header, row, criteria) is not none)
    and if criteria.condition is some(wanted) { wanted.answer(header, row) == some(true) }
}

spec fn holds_features(header: Header, row: Row, features: Features) -> Bool {
  holds(header, row, "living_area", features.living_area)
    and holds(header, row, "lot_size", features.lot_size)
    and holds(header, row, "age", features.age)
    and holds(header, row, "rooms", features.rooms)
}

// Whether the row is sound, and holds all that this parcel does.
pub spec fn offers(header: Header, row: Row, criteria: Criteria, parcel: Parcel) -> Bool {
  is_sound(header, row, criteria)
    and labels(header, row, parcel.label)
    and parcel.group == group_in(header, row, criteria)
    and holds_features(header, row, parcel.features)
    and identical(standing_in(header, row, criteria), some(parcel.standing))
    and identical(parcel.judged, judged_in(header, row, criteria))
}

// Whether this is a true reason to exclude the row, whatever the other rows hold.
spec fn is_reason(header: Header, row: Row, criteria: Criteria, reason: Reason) -> Bool {
  if row.cells.size < header.names.size {
    return reason is :field(column, :cut_off) and header.names[row.cells.size..].has(column)
  }

  if row.cells.size > header.names.size {
    return reason is :field(column, :overrun) and column == header.names[header.names.size - 1]
  }

  if criteria.condition is some(wanted) and wanted.objects(header, row, reason) { return true }
  if criteria.by is some(column) and reason == :field(column, :missing) {
    return header.cell(row, column) is none
  }

  is_faulty_number(header, row, reason)
}

// Whether these are all of the true reasons to exclude the row, and no others.
spec fn explains(header: Header, row: Row, criteria: Criteria, reasons: [Reason]) -> Bool {
  (every reason in reasons { is_reason(header, row, criteria, reason) }) and every reason: Reason {
    if is_reason(header, row, criteria, reason) { reasons.has(reason) }
  }
}

// Whether the row is an otherwise usable sale that can't be tested, for just these reasons.
spec fn is_untestable_sale(
  header: Header,
  row: Row,
  criteria: Criteria,
  reasons: [Reason],
) -> Bool {
  explains(header, row, criteria, [])
    and criteria.sales is some(wanted)
    and wanted.answer(header, row) is none
    and (every reason in reasons { wanted.objects(header, row, reason) })
    and every reason: Reason {
      if wanted.objects(header, row, reason) { reasons.has(reason) }
    }
}

pub spec fn labels(header: Header, row: Row, label: Label) -> Bool {
  label.line == row.line and label.id == header.cell(row, "parcel_id")
}

// The parcel that a row offers, if it's usable.
pub spec fn parcel_in(header: Header, row: Row, criteria: Criteria) -> Parcel? {
  opaque

  claim if result is some(parcel) { offers(header, row, criteria, parcel) }

  features = Features {
    living_area: try number_in(header, row, "living_area"),
    lot_size: try number_in(header, row, "lot_size"),
    age: try number_in(header, row, "age"),
    rooms: try number_in(header, row, "rooms"),
  }

  parcel = Parcel {
    label: Label { line: row.line, id: header.cell(row, "parcel_id") },
    group: group_in(header, row, criteria),
    features,
    standing: try standing_in(header, row, criteria),
    judged: judged_in(header, row, criteria),
  }

  if offers(header, row, criteria, parcel) { parcel } else { none }
}

// Whether both rows are usable and have the same id, and the first is to be preferred.
pub spec fn outranks(file: SalesFile, criteria: Criteria, first: Int, second: Int) -> Bool {
  parcel_at(file, criteria, first) is some(a)
    and parcel_at(file, criteria, second) is some(b)
    and a.label.id is not none
    and a.label.id == b.label.id
    and if a.is_sold() == b.is_sold() { first < second } else { a.is_sold() }
}

pub spec fn parcel_at(file: SalesFile, criteria: Criteria, index: Int) -> Parcel? {
  if 0 <= index < file.rows.size {
    parcel_in(file.header, file.rows[index], criteria)
  } else {
    none
  }
}

pub spec fn is_chosen(file: SalesFile, criteria: Criteria, index: Int) -> Bool {
  parcel_at(file, criteria, index) is not none
    and every other in 0..file.rows.size { not outranks(file, criteria, other, index) }
}

// The parcels that are valued from the rows before this position, in the file's order.
pub spec fn chosen_before(file: SalesFile, criteria: Criteria, end: Int) -> [Parcel] {
  if end <= 0 { return [] }
  earlier = chosen_before(file, criteria, end - 1)
  parcel = parcel_at(file, criteria, end - 1) else return earlier
  if is_chosen(file, criteria, end - 1) { earlier + [parcel] } else { earlier }
}

// Whether the only reason given is that the parcel is valued from another row, which is preferred.
spec fn repeats(file: SalesFile, criteria: Criteria, index: Int, reasons: [Reason]) -> Bool {
  any source in 0..file.rows.size {
    is_chosen(file, criteria, source)
      and outranks(file, criteria, source, index)
      and if criteria.by is none and criteria.assessed is none {
        reasons == [Reason.field("parcel_id", :repeated)]
      } else {
        reasons == [Reason.taken(file.rows[source].line)]
      }
  }
}

// Whether this is the row at that position, with just the reasons that it should have.
spec fn is_left_out(file: SalesFile, criteria: Criteria, index: Int, left_out: Excluded) -> Bool {
  file.rows.get(index) is some(row)
    and labels(file.header, row, left_out.label)
    and if parcel_at(file, criteria, index) is none {
      explains(file.header, row, criteria, left_out.reasons)
        or is_untestable_sale(file.header, row, criteria, left_out.reasons)
    } else {
      repeats(file, criteria, index, left_out.reasons)
    }
}
