// Decides which rows of a sales file enter the fit, and why the others don't.
import ./condition { Condition }
import ./exclusion { Fault, Reason, Reasons }
import ./features { Features }
import ./moments { Sale }
import ./sales_file { Header, Row, SalesFile, id_column, price_column }
import ./valuation { Label, Parcel }

// Within this range, no square or quotient in a fit can overflow.
const smallest_number = 1e-15
const largest_number = 1e15

pub data Excluded { label: Label, reasons: Reasons }

pub data Screened { accepted: List<Parcel>, excluded: List<Excluded> }

type Verdict = accept(Sale) | exclude(Reasons)

// A new house has no age, and a condominium has no lot.
fn may_be_zero(column: Str) -> Bool { column == "age" or column == "lot_size" }

fn read_number(header: Header, row: Row, column: Str) -> F64 {
  text = header.cell(row, column) else fail Fault.missing
  number = text.to_float() else fail Fault.not_a_number
  if number < 0 { fail Fault.negative }
  if number == 0 {
    if not may_be_zero(column) { fail Fault.zero }
  } else if not (smallest_number <= number <= largest_number) {
    fail Fault.out_of_range
  }

  number
}

// A faulty cell adds its reason, and the NaN that's returned for it is never fitted.
fn number_or_reason(header: Header, row: Row, column: Str, edit reasons: List<Reason>) -> F64 {
  read_number(header, row, column) catch fault {
    reasons.push(:field(column, fault))
    F64.nan()
  }
}

fn judge(header: Header, row: Row, condition: Condition?) -> Verdict {
  // The cells of a ragged row may be under the wrong names, as after an unquoted 250,000.
  if row.cells.size < header.names.size {
    return :exclude(header.names[row.cells.size..].map(name => Reason.field(name, :cut_off)))
  }

  if row.cells.size > header.names.size {
    return :exclude([:field(header.names[header.names.size - 1], :overrun)])
  }

  var reasons = List<Reason>()
  features = Features.of(feature => number_or_reason(header, row, feature.name, edit reasons))
  price = number_or_reason(header, row, price_column, edit reasons)
  if condition is some(wanted) {
    for reason in wanted.objections(header, row) { reasons.push_unique(reason) }
  }

  if reasons.is_empty() { :accept(Sale { features, price }) } else { :exclude(reasons) }
}

pub fn screen(file: SalesFile, condition: Condition?) -> Screened {
  // Each row is either accepted or excluded, exactly once.
  claim every line: Int {
    result.accepted.count(it => it.label.line == line)
        + result.excluded.count(it => it.label.line == line)
      == file.rows.count(row => row.line == line)
  }

  // No parcel is accepted twice, since its price would then be among the "other" sales.
  claim every later in 0..result.accepted.size {
    every earlier in 0..later {
      result.accepted[later].label.id is none
        or result.accepted[later].label.id != result.accepted[earlier].label.id
    }
  }

  var accepted = List<Parcel>(), excluded = List<Excluded>(), accepted_ids = Set<Text>()
  for row in file.rows {
    invariant every parcel in accepted {
      if parcel.label.id is some(id) { accepted_ids.has(id) }
    }

    label = Label { line: row.line, id: file.header.cell(row, id_column) }
    match judge(file.header, row, condition) {
      :accept(_) if label.id is some(id) and accepted_ids.has(id) =>
        excluded.push(Excluded { label, reasons: [:field(id_column, :repeated)] })
      :accept(sale) => {
        if label.id is some(id) { _ = accepted_ids.add(id) }
        accepted.push(Parcel { label, sale })
      }
      :exclude(reasons) => excluded.push(Excluded { label, reasons })
    }
  }

  Screened { accepted, excluded }
}
