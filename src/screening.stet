// Decides which rows of a sales file enter the fit, and why the others don't.
part screening_rules

import ./condition { Condition }
import ./exclusion { Fault, Reason, Reasons }
import ./features { Features }
import ./moments { Sale }
import ./sales_file { Header, Row, SalesFile, id_column, price_column }
import ./valuation { Label, Parcel }

// Within this range, no square or quotient in a fit can overflow.
const smallest_number = 1e-15
const largest_number = 1e15

pub data Excluded { label: Label, reasons: Reasons }

pub data Screened { accepted: List<Parcel>, excluded: List<Excluded> }

type Verdict = accept(Sale) | exclude(Reasons)

// A new house has no age, and a condominium has no lot.
fn may_be_zero(column: Str) -> Bool { column == "age" or column == "lot_size" }

fn read_number(header: Header, row: Row, column: Str) -> F64 {
  claim if succeeds { holds(header, row, column, result) }
  claim if fails fault { fault_in(header, row, column) == some(fault) }

  text = header.cell(row, column) else fail Fault.missing
  number = text.to_float() else fail Fault.not_a_number
  if number < 0 { fail Fault.negative }
  if number == 0 {
    if not may_be_zero(column) { fail Fault.zero }
  } else if not (smallest_number <= number <= largest_number) {
    fail Fault.out_of_range
  }

  number
}

// A faulty cell adds its reason, and the NaN that's returned for it is never fitted.
fn number_or_reason(header: Header, row: Row, column: Str, edit reasons: List<Reason>) -> F64 {
  claim match fault_in(header, row, column) {
    none => reasons == old reasons and holds(header, row, column, result)
    some(fault) => reasons == old reasons + [Reason.field(column, fault)]
  }

  read_number(header, row, column) catch fault {
    reasons.push(:field(column, fault))
    F64.nan()
  }
}

fn judge(header: Header, row: Row, condition: Condition?) -> Verdict {
  claim if result is :accept(sale) { offers(header, row, condition, sale) }
  claim match result {
    :accept(sale) => identical(sale_in(header, row, condition), some(sale))
    :exclude(_) => sale_in(header, row, condition) is none
  }

  claim if result is :accept(_) { explains(header, row, condition, []) }
  claim if result is :exclude(reasons) { explains(header, row, condition, reasons) }

  // The cells of a ragged row may be under the wrong names, as after an unquoted 250,000.
  if row.cells.size < header.names.size {
    return :exclude(header.names[row.cells.size..].map(name => Reason.field(name, :cut_off)))
  }

  if row.cells.size > header.names.size {
    return :exclude([:field(header.names[header.names.size - 1], :overrun)])
  }

  var reasons = List<Reason>()
  features = Features.of(feature => number_or_reason(header, row, feature.name, edit reasons))
  price = number_or_reason(header, row, price_column, edit reasons)
  prove every reason in reasons { is_faulty_number(header, row, reason) }
  prove every reason: Reason {
    if is_faulty_number(header, row, reason) { reasons.has(reason) }
  }

  if condition is some(wanted) {
    spec faults = reasons
    objections = wanted.objections(header, row)
    for index, reason in objections {
      invariant every known in reasons { faults.has(known) or objections.has(known) }
      invariant every known in objections[..index] { reasons.has(known) }
      invariant reasons.size >= faults.size and (index == 0 or reasons.size > 0)

      reasons.push_unique(reason)
    }
  }

  if reasons.is_empty() { :accept(Sale { features, price }) } else { :exclude(reasons) }
}

pub fn screen(file: SalesFile, condition: Condition?) -> Screened {
  // Each parcel is accepted from its first usable row.
  claim identical(result.accepted, first_usable(file.header, file.rows, condition))

  // Each row is either accepted or excluded, exactly once.
  claim every line: Int {
    result.accepted.count(it => it.label.line == line)
        + result.excluded.count(it => it.label.line == line)
      == file.rows.count(row => row.line == line)
  }

  // No parcel is accepted twice, since its price would then be among the "other" sales.
  claim every later in 0..result.accepted.size {
    every earlier in 0..later {
      result.accepted[later].label.id is none
        or result.accepted[later].label.id != result.accepted[earlier].label.id
    }
  }

  // An accepted parcel has its own row's line, id and numbers, and that row meets the condition.
  claim every parcel in result.accepted {
    any row in file.rows {
      labels(file.header, row, parcel.label) and offers(file.header, row, condition, parcel.sale)
    }
  }

  // An excluded row is given just its true reasons, unless it repeats a parcel that was accepted.
  claim every left_out in result.excluded {
    any row in file.rows {
      labels(file.header, row, left_out.label)
        and (explains(file.header, row, condition, left_out.reasons)
          or repeats(file.header, row, condition, left_out.reasons, result.accepted))
    }
  }

  var accepted = List<Parcel>(), excluded = List<Excluded>(), accepted_ids = Set<Text>()
  for index, row in file.rows {
    invariant identical(accepted, first_usable(file.header, file.rows[..index], condition))
    invariant every parcel in accepted {
      if parcel.label.id is some(id) { accepted_ids.has(id) }
    }

    invariant every id in accepted_ids { accepted.any(parcel => parcel.label.id == some(id)) }

    label = Label { line: row.line, id: file.header.cell(row, id_column) }
    match judge(file.header, row, condition) {
      :accept(_) if label.id is some(id) and accepted_ids.has(id) =>
        excluded.push(Excluded { label, reasons: [:field(id_column, :repeated)] })
      :accept(sale) => {
        if label.id is some(id) { _ = accepted_ids.add(id) }
        accepted.push(Parcel { label, sale })
      }
      :exclude(reasons) => excluded.push(Excluded { label, reasons })
    }
  }

  Screened { accepted, excluded }
}
