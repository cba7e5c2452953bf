// Proves that a parcel's estimate ignores its own price cell, from a sales file's rows to a review.
import ./review { Settings, review }
import ./sales_file { Header, Row, SalesFile }
import ./valuation { Appraisal }

spec fn differ_only_in_price(header: Header, row: Row, other: Row) -> Bool {
  other.line == row.line
    and other.cells.size == row.cells.size
    and every position, cell in row.cells {
      other.cells[position] == cell or header.names.get(position) == some("sale_price")
    }
}

// Whether the rows are the same but for one row's price cell. Its line has to tell that row apart.
spec fn is_repricing(header: Header, rows: [Row], repriced: [Row], changed: Int) -> Bool {
  0 <= changed < rows.size
    and repriced.size == rows.size
    and differ_only_in_price(header, rows[changed], repriced[changed])
    and every i in 0..rows.size {
      i == changed or identical(repriced[i], rows[i]) and rows[i].line != rows[changed].line
    }
}

spec fn agree_on_line(first: [Appraisal], second: [Appraisal], line: Int) -> Bool {
  every before in first {
    every after in second {
      if before.parcel.label.line == line and after.parcel.label.line == line {
        identical(before.estimate, after.estimate)
      }
    }
  }
}

// Whatever is written in a row's price cell, its estimate stays the same, bit for bit, so long as
// the row is still fitted. That holds even if the condition reads the price.
pub proof fn price_cell_is_ignored(
  file: SalesFile,
  other: SalesFile,
  changed: Size,
  settings: Settings,
) {
  require identical(other.header, file.header)
  require is_repricing(file.header, file.rows, other.rows, changed)

  claim if review(file, settings) returns first and review(other, settings) returns second {
    agree_on_line(first.fitted, second.fitted, file.rows[changed].line)
  }
}
