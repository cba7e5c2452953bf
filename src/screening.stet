// Decides which rows of a sales file enter the fit, and why the others don't.
import ./condition { Condition }
import ./exclusion { Fault, Reason, Reasons }
import ./features { Features }
import ./moments { Sale }
import ./sales_file { Header, Row, SalesFile, id_column, price_column }
import ./valuation { Label, Parcel }

// Within this range, no square or quotient in a fit can overflow.
const smallest_number = 1e-15
const largest_number = 1e15

pub data Excluded { label: Label, reasons: Reasons }

pub data Screened { accepted: List<Parcel>, excluded: List<Excluded> }

type Verdict = accept(Sale) | exclude(Reasons)

spec fn number_in(header: Header, row: Row, column: Str) -> F64? {
  (try header.cell(row, column)).to_float()
}

// What's wrong with one of a parcel's five numbers, by the rules in NOTES.md.
spec fn fault_in(header: Header, row: Row, column: Str) -> Fault? {
  if header.cell(row, column) is none { return :missing }
  number = number_in(header, row, column) else return :not_a_number
  if 1e-15 <= number <= 1e15 { return none }
  if number == 0 {
    return if column == "lot_size" or column == "age" { none } else { :zero }
  }

  if number < 0 { :negative } else { :out_of_range }
}

spec fn is_faulty_number(header: Header, row: Row, reason: Reason) -> Bool {
  reason is :field(column, fault)
    and column is "living_area" | "lot_size" | "age" | "rooms" | "sale_price"
    and fault_in(header, row, column) == some(fault)
}

// Whether the row's cell in this column is valid, and is this number.
spec fn holds(header: Header, row: Row, column: Str, number: F64) -> Bool {
  fault_in(header, row, column) is none and identical(number_in(header, row, column), some(number))
}

// Whether the row is whole, holds this sale's numbers and meets the condition.
pub spec fn offers(header: Header, row: Row, condition: Condition?, sale: Sale) -> Bool {
  row.cells.size == header.names.size
    and holds(header, row, "living_area", sale.features.living_area)
    and holds(header, row, "lot_size", sale.features.lot_size)
    and holds(header, row, "age", sale.features.age)
    and holds(header, row, "rooms", sale.features.rooms)
    and holds(header, row, "sale_price", sale.price)
    and if condition is some(wanted) { wanted.answer(header, row) == some(true) }
}

// Whether this is a true reason to exclude the row, whatever the other rows hold.
spec fn is_reason(header: Header, row: Row, condition: Condition?, reason: Reason) -> Bool {
  if row.cells.size < header.names.size {
    return reason is :field(column, :cut_off) and header.names[row.cells.size..].has(column)
  }

  if row.cells.size > header.names.size {
    return reason is :field(column, :overrun) and column == header.names[header.names.size - 1]
  }

  if condition is some(wanted) and wanted.objects(header, row, reason) { return true }
  is_faulty_number(header, row, reason)
}

// Whether these are all of the true reasons to exclude the row, and no others.
pub spec fn explains(header: Header, row: Row, condition: Condition?, reasons: [Reason]) -> Bool {
  (every reason in reasons { is_reason(header, row, condition, reason) }) and every reason: Reason {
    if is_reason(header, row, condition, reason) { reasons.has(reason) }
  }
}

pub spec fn labels(header: Header, row: Row, label: Label) -> Bool {
  label.line == row.line and label.id == header.cell(row, "parcel_id")
}

// Whether the row's only fault, and the only reason given, is that its parcel is among these.
pub spec fn repeats(
  header: Header,
  row: Row,
  condition: Condition?,
  reasons: [Reason],
  accepted: [Parcel],
) -> Bool {
  reasons == [Reason.field("parcel_id", :repeated)]
    and explains(header, row, condition, [])
    and header.cell(row, "parcel_id") is some(id)
    and accepted.any(parcel => parcel.label.id == some(id))
}

// A new house has no age, and a condominium has no lot.
fn may_be_zero(column: Str) -> Bool { column == "age" or column == "lot_size" }

fn read_number(header: Header, row: Row, column: Str) -> F64 {
  claim if succeeds { holds(header, row, column, result) }
  claim if fails fault { fault_in(header, row, column) == some(fault) }

  text = header.cell(row, column) else fail Fault.missing
  number = text.to_float() else fail Fault.not_a_number
  if number < 0 { fail Fault.negative }
  if number == 0 {
    if not may_be_zero(column) { fail Fault.zero }
  } else if not (smallest_number <= number <= largest_number) {
    fail Fault.out_of_range
  }

  number
}

// A faulty cell adds its reason, and the NaN that's returned for it is never fitted.
fn number_or_reason(header: Header, row: Row, column: Str, edit reasons: List<Reason>) -> F64 {
  claim match fault_in(header, row, column) {
    none => reasons == old reasons and holds(header, row, column, result)
    some(fault) => reasons == old reasons + [Reason.field(column, fault)]
  }

  read_number(header, row, column) catch fault {
    reasons.push(:field(column, fault))
    F64.nan()
  }
}

fn judge(header: Header, row: Row, condition: Condition?) -> Verdict {
  claim if result is :accept(sale) { offers(header, row, condition, sale) }
  claim match result {
    :accept(sale) => identical(sale_in(header, row, condition), some(sale))
    :exclude(_) => sale_in(header, row, condition) is none
  }

  claim if result is :accept(_) { explains(header, row, condition, []) }
  claim if result is :exclude(reasons) { explains(header, row, condition, reasons) }

  // The cells of a ragged row may be under the wrong names, as after an unquoted 250,000.
  if row.cells.size < header.names.size {
    return :exclude(header.names[row.cells.size..].map(name => Reason.field(name, :cut_off)))
  }

  if row.cells.size > header.names.size {
    return :exclude([:field(header.names[header.names.size - 1], :overrun)])
  }

  var reasons = List<Reason>()
  features = Features.of(feature => number_or_reason(header, row, feature.name, edit reasons))
  price = number_or_reason(header, row, price_column, edit reasons)
  prove every reason in reasons { is_faulty_number(header, row, reason) }
  prove every reason: Reason {
    if is_faulty_number(header, row, reason) { reasons.has(reason) }
  }

  if condition is some(wanted) {
    spec faults = reasons
    objections = wanted.objections(header, row)
    for index, reason in objections {
      invariant every known in reasons { faults.has(known) or objections.has(known) }
      invariant every known in objections[..index] { reasons.has(known) }
      invariant reasons.size >= faults.size and (index == 0 or reasons.size > 0)

      reasons.push_unique(reason)
    }
  }

  if reasons.is_empty() { :accept(Sale { features, price }) } else { :exclude(reasons) }
}

// The sale that a row offers, if it's usable.
pub spec fn sale_in(header: Header, row: Row, condition: Condition?) -> Sale? {
  opaque

  features = Features {
    living_area: try number_in(header, row, "living_area"),
    lot_size: try number_in(header, row, "lot_size"),
    age: try number_in(header, row, "age"),
    rooms: try number_in(header, row, "rooms"),
  }

  sale = Sale { features, price: try number_in(header, row, "sale_price") }
  if offers(header, row, condition, sale) { sale } else { none }
}

// The first usable row of each parcel, in the file's order.
pub spec fn first_usable(header: Header, rows: [Row], condition: Condition?) -> [Parcel] {
  row = rows.last() else return []
  earlier = first_usable(header, rows[..rows.size - 1], condition)
  id = header.cell(row, "parcel_id")
  if id is not none and earlier.any(parcel => parcel.label.id == id) { return earlier }
  sale = sale_in(header, row, condition) else return earlier
  earlier + [Parcel { label: Label { line: row.line, id }, sale }]
}

pub fn screen(file: SalesFile, condition: Condition?) -> Screened {
  claim identical(result.accepted, first_usable(file.header, file.rows, condition))

  // Each row is either accepted or excluded, exactly once.
  claim every line: Int {
    result.accepted.count(it => it.label.line == line)
        + result.excluded.count(it => it.label.line == line)
      == file.rows.count(row => row.line == line)
  }

  // No parcel is accepted twice, since its price would then be among the "other" sales.
  claim every later in 0..result.accepted.size {
    every earlier in 0..later {
      result.accepted[later].label.id is none
        or result.accepted[later].label.id != result.accepted[earlier].label.id
    }
  }

  // An accepted parcel has its own row's line, id and numbers, and that row meets the condition.
  claim every parcel in result.accepted {
    any row in file.rows {
      labels(file.header, row, parcel.label) and offers(file.header, row, condition, parcel.sale)
    }
  }

  // An excluded row is given just its true reasons, unless it repeats a parcel that was accepted.
  claim every left_out in result.excluded {
    any row in file.rows {
      labels(file.header, row, left_out.label)
        and (explains(file.header, row, condition, left_out.reasons)
          or repeats(file.header, row, condition, left_out.reasons, result.accepted))
    }
  }

  var accepted = List<Parcel>(), excluded = List<Excluded>(), accepted_ids = Set<Text>()
  for index, row in file.rows {
    invariant identical(accepted, first_usable(file.header, file.rows[..index], condition))
    invariant every parcel in accepted {
      if parcel.label.id is some(id) { accepted_ids.has(id) }
    }

    invariant every id in accepted_ids { accepted.any(parcel => parcel.label.id == some(id)) }

    label = Label { line: row.line, id: file.header.cell(row, id_column) }
    match judge(file.header, row, condition) {
      :accept(_) if label.id is some(id) and accepted_ids.has(id) =>
        excluded.push(Excluded { label, reasons: [:field(id_column, :repeated)] })
      :accept(sale) => {
        if label.id is some(id) { _ = accepted_ids.add(id) }
        accepted.push(Parcel { label, sale })
      }
      :exclude(reasons) => excluded.push(Excluded { label, reasons })
    }
  }

  Screened { accepted, excluded }
}
