// Steps in the proofs of screening's claims.
part of screening

// A row's reasons tell whether it's sound, and whether it lacks anything but a price.
proof fn reasons_settle_row(header: Header, row: Row, criteria: Criteria, reasons: [Reason]) {
  require row.cells.size == header.names.size, explains(header, row, criteria, reasons)
  require if criteria.condition is some(wanted) and wanted.answer(header, row) != some(true) {
    any reason in reasons { reason is not :field(_, _) }
  }

  spec fault = fault_in(header, row, "sale_price")
  claim (reasons.size == 0) == (is_sound(header, row, criteria) and fault is none)
  claim (every reason in reasons { is_no_price(reason) })
    == (is_sound(header, row, criteria) and fault is none | some(:missing | :zero))

  if is_sound(header, row, criteria) {
    prove every reason in reasons {
      fault is some(found) and reason == :field("sale_price", found)
    }

    if reasons.size > 0 {
      prove fault is some(found) and reasons[0] == :field("sale_price", found)
    }
  }

  names_fault(header, row, criteria, reasons, "living_area")
  names_fault(header, row, criteria, reasons, "lot_size")
  names_fault(header, row, criteria, reasons, "age")
  names_fault(header, row, criteria, reasons, "rooms")
  names_fault(header, row, criteria, reasons, "sale_price")
  if criteria.by is some(column) and header.cell(row, column) is none {
    prove is_reason(header, row, criteria, :field(column, :missing))
  }
}

proof fn names_fault(header: Header, row: Row, criteria: Criteria, reasons: [Reason], column: Str) {
  require row.cells.size == header.names.size, explains(header, row, criteria, reasons)
  require column is "living_area" | "lot_size" | "age" | "rooms" | "sale_price"

  claim if fault_in(header, row, column) is some(fault) { reasons.has(:field(column, fault)) }
}

// Whether each id in the map has the position of the row that it's valued from.
spec fn are_chosen(file: SalesFile, criteria: Criteria, positions: Map<Text, Size>) -> Bool {
  every id, index in positions {
    is_chosen(file, criteria, index) and parcel_at(file, criteria, index)?.label.id == some(id)
  }
}

spec fn has_sales_before(
  file: SalesFile,
  criteria: Criteria,
  ids: Map<Text, Size>,
  end: Int,
) -> Bool {
  every index in 0..end {
    if parcel_at(file, criteria, index) is some(parcel)
        and parcel.is_sold()
        and parcel.label.id is some(id) {
      ids.has(id)
    }
  }
}

// Each chosen parcel is its own row's, no two have the same id, and they keep their order.
pub proof fn chosen_rows(file: SalesFile, criteria: Criteria, end: Int) {
  require 0 <= end <= file.rows.size

  spec parcels = chosen_before(file, criteria, end)
  claim every parcel in parcels {
    any index in 0..end {
      is_chosen(file, criteria, index) and identical(parcel_at(file, criteria, index), some(parcel))
    }
  }

  claim every later in 0..parcels.size {
    every earlier in 0..later {
      parcels[later].label.id is none or parcels[later].label.id != parcels[earlier].label.id
    }
  }

  claim if are_in_file_order(file.rows, it => it.line) {
    are_in_file_order(parcels, it => it.label.line)
  }

  if end > 0 { chosen_rows(file, criteria, end - 1) }
}
