// Decides which rows of a sales file are valued, and why the others aren't. Leaving wild sales out
// of a model comes later, and is called trimming.
part screening_rules, screening_lemmas

import ./criteria { Criteria }
import ./exclusion { Fault, Reason, Reasons }
import ./features { Features }
import ./sales_file { Header, Row, SalesFile, are_in_file_order, id_column, price_column }
import ./valuation { Label, Parcel, Standing }

// Within this range, no square or quotient in a fit can overflow.
const smallest_number = 1e-15
const largest_number = 1e15

pub data Excluded { label: Label, reasons: Reasons }

pub data Screened { accepted: List<Parcel>, excluded: List<Excluded> }

pub fn Screened.sale_count(self) -> Size { @accepted.count(parcel => parcel.is_sold()) }

// A whole row's numbers, and all that's against it as a sale. A faulty number is NaN.
data Reading { features: Features, price: F64, reasons: List<Reason> }

type Verdict = accept(Parcel) | exclude(Reasons)

// A new house has no age, and a condominium has no lot.
fn may_be_zero(column: Str) -> Bool { column == "age" or column == "lot_size" }

fn read_number(header: Header, row: Row, column: Str) -> F64 {
  claim if succeeds { holds(header, row, column, result) }
  claim if fails fault { fault_in(header, row, column) == some(fault) }

  text = header.cell(row, column) else fail Fault.missing
  number = text.to_float() else fail Fault.not_a_number
  if number < 0 { fail Fault.negative }
  if number == 0 {
    if not may_be_zero(column) { fail Fault.zero }
  } else if not (smallest_number <= number <= largest_number) {
    fail Fault.out_of_range
  }

  number
}

// A faulty cell adds its reason, and the NaN that's returned for it is never fitted.
fn number_or_reason(header: Header, row: Row, column: Str, edit reasons: List<Reason>) -> F64 {
  claim match fault_in(header, row, column) {
    none => reasons == old reasons and holds(header, row, column, result)
    some(fault) => reasons == old reasons + [Reason.field(column, fault)]
  }

  read_number(header, row, column) catch fault {
    reasons.push(:field(column, fault))
    F64.nan()
  }
}

// An assessed value has to be a valid price, even if it's in a column that may hold zero.
fn read_assessed(header: Header, row: Row, column: Str) -> F64? {
  claim identical(result, value_in(header, row, column))

  number = read_number(header, row, column) catch _ { return none }
  if number == 0 { none } else { number }
}

fn is_no_price(reason: Reason) -> Bool {
  reason is :field(column, :missing | :zero) and column == price_column
}

fn label_of(header: Header, row: Row) -> Label {
  Label { line: row.line, id: header.cell(row, id_column) }
}

fn read_row(header: Header, row: Row, criteria: Criteria) -> Reading {
  require row.cells.size == header.names.size

  claim explains(header, row, criteria, result.reasons)
  claim if is_sound(header, row, criteria) { holds_features(header, row, result.features) }
  claim if fault_in(header, row, "sale_price") is none {
    holds(header, row, "sale_price", result.price)
  }

  claim result.reasons.is_empty()
    == (is_sound(header, row, criteria) and fault_in(header, row, "sale_price") is none)
  claim result.reasons.all(it => is_no_price(it))
    == (is_sound(header, row, criteria)
      and fault_in(header, row, "sale_price") is none | some(:missing | :zero))

  var reasons = List<Reason>()
  features = Features.of(feature => number_or_reason(header, row, feature.name, edit reasons))
  price = number_or_reason(header, row, price_column, edit reasons)
  prove every reason in reasons { is_faulty_number(header, row, reason) }
  prove every reason: Reason {
    if is_faulty_number(header, row, reason) { reasons.has(reason) }
  }

  if criteria.by is some(column) and header.cell(row, column) is none {
    reasons.push_unique(:field(column, :missing))
  }

  if criteria.condition is some(wanted) {
    spec faults = reasons
    objections = wanted.objections(header, row)
    for index, reason in objections {
      invariant every known in reasons { faults.has(known) or objections.has(known) }
      invariant every known in objections[..index] { reasons.has(known) }

      reasons.push_unique(reason)
    }
  }

  proof reasons_settle_row(header, row, criteria, reasons)
  Reading { features, price, reasons }
}

fn judge(header: Header, row: Row, criteria: Criteria) -> Verdict {
  claim if result is :accept(parcel) { offers(header, row, criteria, parcel) }
  claim match result {
    :accept(parcel) => identical(parcel_in(header, row, criteria), some(parcel))
    :exclude(_) => parcel_in(header, row, criteria) is none
  }

  claim if result is :accept(parcel) and parcel.is_sold() { explains(header, row, criteria, []) }
  claim if result is :exclude(reasons) {
    explains(header, row, criteria, reasons) or is_untestable_sale(header, row, criteria, reasons)
  }

  // The cells of a ragged row may be under the wrong names, as after an unquoted 250,000.
  if row.cells.size < header.names.size {
    return :exclude(header.names[row.cells.size..].map(name => Reason.field(name, :cut_off)))
  }

  if row.cells.size > header.names.size {
    return :exclude([:field(header.names[header.names.size - 1], :overrun)])
  }

  Reading { features, price, reasons } = read_row(header, row, criteria)
  var standing = Standing.sold(price)
  if not reasons.is_empty() {
    if criteria.assessed is none or not reasons.all(it => is_no_price(it)) {
      return :exclude(reasons)
    }

    standing = :unsold(none)
  } else if criteria.sales is some(wanted) {
    is_fitted = wanted.answer(header, row) else return :exclude(wanted.objections(header, row))
    if not is_fitted { standing = :unsold(price) }
  }

  judged = if criteria.assessed is some(column) {
    read_assessed(header, row, column)
  } else {
    price
  }

  group: Text? = if criteria.by is some(column) { header.cell(row, column) } else { none }
  :accept(Parcel { label: label_of(header, row), group, features, standing, judged })
}

// Why a usable row is left out, if its parcel is taken from the row on this line.
fn repeat_reason(criteria: Criteria, line: Size) -> Reason {
  if criteria.by is none and criteria.assessed is none {
    :field(id_column, :repeated)
  } else {
    :taken(line)
  }
}

// The position of each id's first row that could be fitted.
fn first_sales(file: SalesFile, criteria: Criteria) -> Map<Text, Size> {
  claim are_chosen(file, criteria, result)
    and has_sales_before(file, criteria, result, file.rows.size)

  var found = Map<Text, Size>()
  for index, row in file.rows {
    invariant are_chosen(file, criteria, found) and has_sales_before(file, criteria, found, index)

    :accept(parcel) = judge(file.header, row, criteria) else continue
    if parcel.is_sold() and parcel.label.id is some(id) { _ = found.get_or_insert(id, index) }
  }

  found
}

pub fn screen(file: SalesFile, criteria: Criteria) -> Screened {
  // Each parcel is accepted from its first sale that could be fitted, or else its first unsold row.
  claim identical(result.accepted, chosen_before(file, criteria, file.rows.size))

  // Each row is either accepted or excluded, exactly once.
  claim every line: Int {
    result.accepted.count(it => it.label.line == line)
        + result.excluded.count(it => it.label.line == line)
      == file.rows.count(row => row.line == line)
  }

  // No parcel is accepted twice, since its price would then be among the "other" sales.
  claim every later in 0..result.accepted.size {
    every earlier in 0..later {
      result.accepted[later].label.id is none
        or result.accepted[later].label.id != result.accepted[earlier].label.id
    }
  }

  // An accepted parcel has its own row's line, id, group and numbers, and that row meets the
  // condition.
  claim every parcel in result.accepted {
    any row in file.rows { offers(file.header, row, criteria, parcel) }
  }

  claim if criteria.assessed is none { result.accepted.all(parcel => parcel.is_sold()) }

  // An excluded row is given just its true reasons, unless it repeats a parcel that's accepted.
  claim every left_out in result.excluded {
    any index in 0..file.rows.size { is_left_out(file, criteria, index, left_out) }
  }

  // A sale further down comes before an unsold row, so if there may be any, the sales go first.
  var chosen = if criteria.assessed is none {
    Map<Text, Size>()
  } else {
    first_sales(file, criteria)
  }

  var accepted = List<Parcel>(), excluded = List<Excluded>()
  for index, row in file.rows {
    invariant identical(accepted, chosen_before(file, criteria, index))
    invariant every line: Int {
      accepted.count(it => it.label.line == line) + excluded.count(it => it.label.line == line)
        == file.rows[..index].count(it => it.line == line)
    }

    invariant are_chosen(file, criteria, chosen)
    invariant criteria.assessed is none or has_sales_before(file, criteria, chosen, file.rows.size)
    invariant every earlier in 0..index {
      if parcel_at(file, criteria, earlier) is some(parcel) and parcel.label.id is some(id) {
        chosen.has(id)
      }
    }

    invariant every left_out in excluded {
      any earlier in 0..index { is_left_out(file, criteria, earlier, left_out) }
    }

    match take judge(file.header, row, criteria) {
      :accept(parcel) => {
        source = if parcel.label.id is some(id) { chosen.get_or_insert(id, index) } else { index }
        if source == index {
          accepted.push(parcel)
        } else {
          reason = repeat_reason(criteria, file.rows[source].line)
          excluded.push(Excluded { label: parcel.label, reasons: [reason] })
        }
      }
      :exclude(reasons) => excluded.push(Excluded { label: label_of(file.header, row), reasons })
    }
  }

  proof chosen_rows(file, criteria, file.rows.size)
  Screened { accepted, excluded }
}
