// Proves that a parcel's estimate ignores its own prices, from a sales file's rows to a review.
import ./criteria { Criteria }
import ./groups { is_from, members_of }
import ./leave_one_out
import ./method { Method }
import ./review { Settings, review }
import ./sales_file { Header, Row, SalesFile }
import ./screening { chosen_before, chosen_rows, is_chosen, outranks, parcel_at, screen }
import ./valuation { Appraisal, Parcel, appraise, sales_of }

spec fn differ_only_in_price(header: Header, row: Row, other: Row) -> Bool {
  other.line == row.line
    and other.cells.size == row.cells.size
    and every position, cell in row.cells {
      other.cells[position] == cell or header.names.get(position) == some("sale_price")
    }
}

spec fn id_at(file: SalesFile, index: Int) -> Str? {
  file.header.cell(try file.rows.get(index), "parcel_id")
}

// Whether these are one row, or two with the same id.
spec fn is_same_parcel(file: SalesFile, first: Int, second: Int) -> Bool {
  first == second or id_at(file, first) is not none and id_at(file, first) == id_at(file, second)
}

// Whether the files are the same but for the price cells of one row, and of any others with its id.
// Its line has to tell that row apart.
spec fn is_repricing(file: SalesFile, other: SalesFile, changed: Int) -> Bool {
  0 <= changed < file.rows.size
    and identical(other.header, file.header)
    and other.rows.size == file.rows.size
    and every i, row in file.rows {
      (i == changed or row.line != file.rows[changed].line)
        and if is_same_parcel(file, changed, i) {
          differ_only_in_price(file.header, row, other.rows[i])
        } else {
          identical(other.rows[i], row)
        }
    }
}

spec fn agree_on_line(first: [Appraisal], second: [Appraisal], line: Int) -> Bool {
  every before in first {
    every after in second {
      if before.parcel.label.line == line and after.parcel.label.line == line {
        identical(before.estimate, after.estimate)
      }
    }
  }
}

// Whatever is written in a parcel's price cells, on any row with its id, a row's estimate stays the
// same, bit for bit, so long as the row is still fitted, or still unsold. That holds with any
// options, even if a condition reads the price.
pub proof fn price_cell_is_ignored(
  file: SalesFile,
  other: SalesFile,
  changed: Size,
  settings: Settings,
) {
  require is_repricing(file, other, changed)

  spec line = file.rows[changed].line
  claim if review(file, settings) returns first and review(other, settings) returns second {
    agree_on_line(first.fitted, second.fitted, line)
      and agree_on_line(first.unsold, second.unsold, line)
  }

  criteria = settings.criteria
  method = settings.method
  place = chosen_before(file, criteria, changed).size
  one_parcel_changes(file, other, changed, criteria)
  valued_from_accepted(file, settings)
  valued_from_accepted(other, settings)
  if review(file, settings) returns first
      and review(other, settings) returns second
      and screen(file, criteria) returns screened
      and screen(other, criteria) returns rescreened {
    parcels = screened.accepted
    others = rescreened.accepted
    prove every before in first.fitted + first.unsold {
      every after in second.fitted + second.unsold { agree_if_alike(before, after, line) }
    } by {
      if before.parcel.label.line == line and after.parcel.label.line == line {
        prove has_line(parcels, line) and has_line(others, line)
        prove is_one_change(parcels, others, line, place)
        if criteria.by is none {
          prove is_from(before, parcels, method)
          prove is_from(after, others, method)
          appraisals_agree(parcels, others, line, place, method, before, after)
        } else {
          group = parcels[place].group
          prove before.parcel.group == group and after.parcel.group == group
          members = members_of(parcels, group)
          other_members = members_of(others, group)
          prove is_from(before, members, method)
          prove is_from(after, other_members, method)
          one_member_changes(parcels, others, line, place)
          place_in_group = members_of(parcels[..place], group).size
          appraisals_agree(members, other_members, line, place_in_group, method, before, after)
        }
      }
    }
  }
}

// The rest of this file is the proof.

spec fn has_line(parcels: [Parcel], line: Int) -> Bool {
  any parcel in parcels { parcel.label.line == line }
}

spec fn is_only_at(parcels: [Parcel], line: Int, place: Int) -> Bool {
  every i, parcel in parcels {
    if parcel.label.line == line { i == place }
  }
}

// Whether the line's parcel is at this place in both lists, and its price is all that matters of
// what differs.
spec fn is_one_change(parcels: [Parcel], others: [Parcel], line: Int, place: Int) -> Bool {
  0 <= place < parcels.size
    and others.size == parcels.size
    and identical(others[..place], parcels[..place])
    and identical(others[place + 1..], parcels[place + 1..])
    and identical(others[place].features, parcels[place].features)
    and others[place].group == parcels[place].group
    and is_only_at(parcels, line, place)
    and is_only_at(others, line, place)
}

spec fn agree_if_alike(before: Appraisal, after: Appraisal, line: Int) -> Bool {
  if before.parcel.label.line == line
      and after.parcel.label.line == line
      and before.parcel.is_sold() == after.parcel.is_sold() {
    identical(before.estimate, after.estimate)
  }
}

// Without groups, each appraisal comes from all of the accepted parcels.
proof fn valued_from_accepted(file: SalesFile, settings: Settings) {
  claim if settings.criteria.by is none
      and review(file, settings) returns found
      and screen(file, settings.criteria) returns screened {
    every appraisal in found.fitted + found.unsold {
      is_from(appraisal, screened.accepted, settings.method)
    }
  }
}

proof fn one_member_changes(parcels: [Parcel], others: [Parcel], line: Int, place: Int) {
  require is_one_change(parcels, others, line, place)

  spec group = parcels[place].group
  spec place_in_group = members_of(parcels[..place], group).size
  claim is_one_change(members_of(parcels, group), members_of(others, group), line, place_in_group)

  members_around(parcels, place)
  members_around(others, place)
}

proof fn members_around(parcels: [Parcel], place: Int) {
  require 0 <= place < parcels.size

  spec group = parcels[place].group
  claim identical(
    members_of(parcels, group),
    members_of(parcels[..place], group)
      + [parcels[place]]
      + members_of(parcels[place + 1..], group),
  )
}

proof fn appraisals_agree(
  parcels: [Parcel],
  others: [Parcel],
  line: Int,
  place: Int,
  method: Method,
  before: Appraisal,
  after: Appraisal,
) {
  require is_one_change(parcels, others, line, place)
  require is_from(before, parcels, method), is_from(after, others, method)

  claim agree_if_alike(before, after, line)

  if appraise(parcels, method) returns _ and appraise(others, method) returns _ {
    if parcels[place].is_sold() and others[place].is_sold() {
      sold_agree(parcels, others, line, place, method)
    } else if not parcels[place].is_sold() and not others[place].is_sold() {
      unsold_agree(parcels, others, line, place, method)
    }
  }
}

proof fn sold_agree(parcels: [Parcel], others: [Parcel], line: Int, place: Int, method: Method) {
  require is_one_change(parcels, others, line, place)
  require parcels[place].is_sold(), others[place].is_sold()

  claim if appraise(parcels, method) returns first and appraise(others, method) returns second {
    identical(first.appraisals[place].estimate, second.appraisals[place].estimate)
  }

  sales_around(parcels, place)
  sales_around(others, place)
  if appraise(parcels, method) returns first and appraise(others, method) returns second {
    index = sales_of(parcels[..place]).size
    prove leave_one_out.estimates(sales_of(parcels), method) returns found
      and identical(first.appraisals[place].estimate, found[index])
    prove leave_one_out.estimates(sales_of(others), method) returns found
      and identical(second.appraisals[place].estimate, found[index])
    leave_one_out.own_price_is_ignored(sales_of(parcels), sales_of(others), index, method)
  }
}

proof fn unsold_agree(parcels: [Parcel], others: [Parcel], line: Int, place: Int, method: Method) {
  require is_one_change(parcels, others, line, place)
  require not parcels[place].is_sold(), not others[place].is_sold()

  claim if appraise(parcels, method) returns first and appraise(others, method) returns second {
    identical(first.appraisals[place].estimate, second.appraisals[place].estimate)
  }

  // The parcel adds no sale to either list, so both have the same model.
  sales_around(parcels, place)
}

proof fn sales_around(parcels: [Parcel], place: Int) {
  require 0 <= place < parcels.size

  spec before = sales_of(parcels[..place])
  spec after = sales_of(parcels[place + 1..])
  claim match parcels[place].sale() {
    some(sale) => identical(sales_of(parcels), before + [sale] + after)
    none => identical(sales_of(parcels), before + after)
  }
}

proof fn one_parcel_changes(file: SalesFile, other: SalesFile, changed: Int, criteria: Criteria) {
  require is_repricing(file, other, changed)

  spec parcels = chosen_before(file, criteria, file.rows.size)
  spec others = chosen_before(other, criteria, file.rows.size)
  spec line = file.rows[changed].line
  claim if has_line(parcels, line) and has_line(others, line) {
    is_one_change(parcels, others, line, chosen_before(file, criteria, changed).size)
  }

  chosen_rows(file, criteria, file.rows.size)
  chosen_rows(other, criteria, file.rows.size)
  if has_line(parcels, line) and has_line(others, line) {
    same_parcels(file, other, changed, criteria, file.rows.size)
  }
}

// If the row is chosen in both files, the same parcels are valued, and only its price differs.
proof fn same_parcels(
  file: SalesFile,
  other: SalesFile,
  changed: Int,
  criteria: Criteria,
  end: Int,
) {
  require is_repricing(file, other, changed), 0 <= end <= file.rows.size
  require is_chosen(file, criteria, changed), is_chosen(other, criteria, changed)

  spec parcels = chosen_before(file, criteria, end)
  spec others = chosen_before(other, criteria, end)
  spec line = file.rows[changed].line
  claim if end <= changed { identical(parcels, others) and not has_line(parcels, line) }
  claim if end > changed {
    is_one_change(parcels, others, line, chosen_before(file, criteria, changed).size)
  }

  if end > 0 {
    same_parcels(file, other, changed, criteria, end - 1)
    if end - 1 == changed {
      same_features(file, other, changed, criteria)
    } else {
      same_choice(file, other, changed, criteria, end - 1)
    }
  }
}

// The parcel's other rows are passed over in both files, and no other parcel's rows have changed.
proof fn same_choice(
  file: SalesFile,
  other: SalesFile,
  changed: Int,
  criteria: Criteria,
  index: Int,
) {
  require is_repricing(file, other, changed), 0 <= index < file.rows.size, index != changed
  require is_chosen(file, criteria, changed), is_chosen(other, criteria, changed)

  claim is_chosen(file, criteria, index) == is_chosen(other, criteria, index)
  claim if is_chosen(file, criteria, index) {
    identical(parcel_at(file, criteria, index), parcel_at(other, criteria, index))
      and parcel_at(file, criteria, index)?.label.line != some(file.rows[changed].line)
  }

  prove every i in 0..file.rows.size { id_at(file, i) == id_at(other, i) }

  if is_same_parcel(file, changed, index) {
    // The chosen row outranks each of its parcel's other usable rows.
    prove parcel_at(file, criteria, index) is none or outranks(file, criteria, changed, index)
  } else {
    prove every i in 0..file.rows.size {
      outranks(file, criteria, i, index) == outranks(other, criteria, i, index)
    }
  }
}

proof fn same_features(file: SalesFile, other: SalesFile, changed: Int, criteria: Criteria) {
  require is_repricing(file, other, changed)

  claim if parcel_at(file, criteria, changed) is some(before)
      and parcel_at(other, criteria, changed) is some(after) {
    identical(before.features, after.features) and before.group == after.group
  }

  (header, row, repriced) = (file.header, file.rows[changed], other.rows[changed])
  same_cell(header, row, repriced, "living_area")
  same_cell(header, row, repriced, "lot_size")
  same_cell(header, row, repriced, "age")
  same_cell(header, row, repriced, "rooms")
  if criteria.by is some(column) { same_cell(header, row, repriced, column) }
}

proof fn same_cell(header: Header, row: Row, other: Row, column: Str) {
  require differ_only_in_price(header, row, other), column != "sale_price"

  claim header.cell(row, column) == header.cell(other, column)
}
