// Proves that a parcel's estimate ignores its own price cell, from a sales file's rows to a review.
import ./criteria { Criteria }
import ./leave_one_out
import ./review { Settings, review }
import ./ridge { Penalty }
import ./sales_file { Header, Row, SalesFile }
import ./screening { first_usable, parcel_in, screen }
import ./valuation { Appraisal, Parcel, appraise }

spec fn differ_only_in_price(header: Header, row: Row, other: Row) -> Bool {
  other.line == row.line
    and other.cells.size == row.cells.size
    and every position, cell in row.cells {
      other.cells[position] == cell or header.names.get(position) == some("sale_price")
    }
}

// Whether the rows are the same but for one row's price cell. Its line has to tell that row apart.
spec fn is_repricing(header: Header, rows: [Row], repriced: [Row], changed: Int) -> Bool {
  0 <= changed < rows.size
    and repriced.size == rows.size
    and differ_only_in_price(header, rows[changed], repriced[changed])
    and every i in 0..rows.size {
      i == changed or identical(repriced[i], rows[i]) and rows[i].line != rows[changed].line
    }
}

spec fn agree_on_line(first: [Appraisal], second: [Appraisal], line: Int) -> Bool {
  every before in first {
    every after in second {
      if before.parcel.label.line == line and after.parcel.label.line == line {
        identical(before.estimate, after.estimate)
      }
    }
  }
}

// Whatever is written in a row's price cell, its estimate stays the same, bit for bit, so long as
// the row is still fitted. That holds even if the condition reads the price.
pub proof fn price_cell_is_ignored(
  file: SalesFile,
  other: SalesFile,
  changed: Size,
  settings: Settings,
) {
  require identical(other.header, file.header)
  require is_repricing(file.header, file.rows, other.rows, changed)

  claim if review(file, settings) returns first and review(other, settings) returns second {
    agree_on_line(first.fitted, second.fitted, file.rows[changed].line)
  }

  criteria = settings.criteria
  place = first_usable(file.header, file.rows[..changed], criteria).size
  one_parcel_changes(file.header, file.rows, other.rows, changed, criteria)
  if screen(file, criteria) returns first and screen(other, criteria) returns second {
    line = file.rows[changed].line
    appraisals_agree(first.accepted, second.accepted, line, place, settings.penalty)
  }
}

// The rest of this file is the proof.

spec fn has_line(parcels: [Parcel], line: Int) -> Bool {
  any parcel in parcels { parcel.label.line == line }
}

spec fn is_only_at(parcels: [Parcel], line: Int, place: Int) -> Bool {
  every i, parcel in parcels {
    if parcel.label.line == line { i == place }
  }
}

spec fn differ_only_on(parcels: [Parcel], others: [Parcel], line: Int) -> Bool {
  others.size == parcels.size and every i in 0..parcels.size {
    identical(others[i].label, parcels[i].label)
      and identical(others[i].sale.features, parcels[i].sale.features)
      and (parcels[i].label.line == line or identical(others[i].sale, parcels[i].sale))
  }
}

// Whether the line's parcel, if both lists have it, is at this place and is all that differs.
spec fn is_one_change(parcels: [Parcel], others: [Parcel], line: Int, place: Int) -> Bool {
  if has_line(parcels, line) and has_line(others, line) {
    differ_only_on(parcels, others, line) and is_only_at(parcels, line, place)
  }
}

proof fn appraisals_agree(
  parcels: [Parcel],
  others: [Parcel],
  line: Int,
  place: Int,
  penalty: Penalty,
) {
  require is_one_change(parcels, others, line, place)

  claim if appraise(parcels, penalty) returns first and appraise(others, penalty) returns second {
    agree_on_line(first.appraisals, second.appraisals, line)
  }

  if has_line(parcels, line) and has_line(others, line) and parcels.size >= 2 {
    sales = parcels.map(it => it.sale)
    leave_one_out.own_price_is_ignored(sales, others.map(it => it.sale), place, penalty)
  }
}

proof fn one_parcel_changes(
  header: Header,
  rows: [Row],
  repriced: [Row],
  changed: Int,
  criteria: Criteria,
) {
  require is_repricing(header, rows, repriced, changed)

  spec parcels = first_usable(header, rows, criteria)
  spec others = first_usable(header, repriced, criteria)
  spec line = rows[changed].line
  claim is_one_change(parcels, others, line, first_usable(header, rows[..changed], criteria).size)

  parcel_is_from_row(header, rows, changed, criteria)
  parcel_is_from_row(header, repriced, changed, criteria)
  if has_line(parcels, line) and has_line(others, line) {
    same_parcels(header, rows, repriced, changed, criteria)
  }
}

// A parcel on a row's line is that row's, and comes right after the parcels of the earlier rows.
proof fn parcel_is_from_row(header: Header, rows: [Row], index: Int, criteria: Criteria) {
  require 0 <= index < rows.size
  require every i in 0..rows.size { i == index or rows[i].line != rows[index].line }

  spec parcels = first_usable(header, rows, criteria)
  spec line = rows[index].line
  claim if has_line(parcels, line) { parcel_in(header, rows[index], criteria) is not none }
  claim is_only_at(parcels, line, first_usable(header, rows[..index], criteria).size)

  if index < rows.size - 1 {
    parcel_is_from_row(header, rows[..rows.size - 1], index, criteria)
  } else {
    no_parcel_on_line(header, rows[..index], line, criteria)
  }
}

proof fn no_parcel_on_line(header: Header, rows: [Row], line: Int, criteria: Criteria) {
  require every row in rows { row.line != line }

  claim every parcel in first_usable(header, rows, criteria) { parcel.label.line != line }
}

// If the row is usable at both prices, the same parcels are fitted, and only its price differs.
proof fn same_parcels(
  header: Header,
  rows: [Row],
  repriced: [Row],
  changed: Int,
  criteria: Criteria,
) {
  require is_repricing(header, rows, repriced, changed)
  require parcel_in(header, rows[changed], criteria) is not none
  require parcel_in(header, repriced[changed], criteria) is not none

  spec parcels = first_usable(header, rows, criteria)
  claim differ_only_on(parcels, first_usable(header, repriced, criteria), rows[changed].line)

  last = rows.size - 1
  if changed < last {
    same_parcels(header, rows[..last], repriced[..last], changed, criteria)
  } else {
    same_cell(header, rows[last], repriced[last], "parcel_id")
    same_cell(header, rows[last], repriced[last], "living_area")
    same_cell(header, rows[last], repriced[last], "lot_size")
    same_cell(header, rows[last], repriced[last], "age")
    same_cell(header, rows[last], repriced[last], "rooms")
  }
}

proof fn same_cell(header: Header, row: Row, other: Row, column: Str) {
  require differ_only_in_price(header, row, other), column != "sale_price"

  claim header.cell(row, column) == header.cell(other, column)
}
