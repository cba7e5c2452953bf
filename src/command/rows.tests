// Every row of a file is listed once, and the report warns of those that have no id.
import server/scenarios { run_command }
import ../drawn_sales { DrawnFile, DrawnRow, draw_file, model_columns }
import ../main { expect_report, listed, sample, with_tool }
import ./sheets { eight_sales }

with scenarios

// A fitted row is its line, id and price, and an excluded row is its line, id and reasons.
data Lists { fitted: List<Text> = [], excluded: List<Text> = [] }

// What README.md and NOTES.md say is wrong with a row, with or without the condition year >= 2021.
fn expected_reasons(file: DrawnFile, row: DrawnRow, is_narrowed: Bool) -> List<Text> {
  if row.surplus > 0 {
    return ["{file.columns[file.columns.size - 1]} is followed by extra cells"]
  }

  if row.surplus < 0 {
    return file.columns.last_items(-row.surplus).map(it => "{it} is missing, as the row is short")
  }

  var reasons = model_columns.filter_map(it => row.cells[it].fault.map(fault => "{it} {fault}"))
  if is_narrowed {
    match row.cells["year"].text {
      "" => reasons.append(["year is missing", "outside the condition on year"])
      "old" => reasons.append(["year isn't a number", "can't test the condition on year"])
      "2020" => reasons.push("outside the condition on year")
      else => {}
    }
  }

  reasons
}

fn expected_lists(file: DrawnFile, is_narrowed: Bool) -> Lists {
  var lists = Lists {}, fitted_ids = List<Text>()
  for index, line in file.written().lines {
    row = file.rows[index]
    position = file.columns.find("parcel_id") else -1
    id = file.cells_of(row).get(position) else ""
    label = "{line} {if id == "" { "-" } else { id }}"
    reasons = expected_reasons(file, row, is_narrowed)
    if not reasons.is_empty() {
      lists.excluded.push("{label} {reasons.join("; ")}")
    } else if id != "" and fitted_ids.has(id) {
      lists.excluded.push("{label} parcel_id is already in the fit, from an earlier line")
    } else {
      lists.fitted.push("{label} {row.cells["sale_price"].text}")
      fitted_ids.push(id)
    }
  }

  lists
}

test "each row of a drawn file is printed once, with its own price or just its own faults" (
  seed: u32,
) {
  file = draw_file(seed)
  is_narrowed = each(false, true)
  expected = expected_lists(file, is_narrowed)
  with_tool(() => {
    narrowing = if is_narrowed { "-w 'year >= 2021'" } else { "" }
    result = run_command("- -p 1 -t 0 {narrowing}", input: file.written().text)
    expect result.exit_code == if expected.fitted.size < 2 { 1 } else { 0 }
    if result.exit_code != 0 { return }

    fitted = listed(result.stdout, "Fitted")
    expect fitted.map(words => words[..3].join(" ")) == expected.fitted
    expect listed(result.stdout, "Excluded").map(words => words.join(" ")) == expected.excluded
    expect result.stdout.contains(
      "\nParcels: {fitted.size} fitted, {file.rows.size - fitted.size} excluded\n"
    )

    // At a threshold of zero, the flagged rows are the fitted ones that have a score, worst first.
    flagged = listed(result.stdout, "Flagged")
    expect flagged.sorted() == fitted.filter(words => words[5] != "-").sorted()
    expect flagged.map(words => -(words[5].to_float() else F64.nan()).abs()).is_sorted()
  })
}

// Some notes have line breaks and look like a part of a report.
test "each row of a drawn roll is printed once, whatever its group is called" (seed: u32) {
  written = draw_file(seed).written()
  with_tool(() => {
    result = run_command("- -p 1 -b note -a year -s 'age < 7000'", input: written.text)
    if result.exit_code != 0 {
      expect result.exit_code == 1 and result.stdout == ""
      expect result.stderr.starts_with("hedonic: not fitted: no group can be fitted\n")
      return
    }

    var shown = List<Int>()
    for title in ["Fitted", "Unsold", "Excluded"] {
      lines = listed(result.stdout, title).filter_map(words => words[0].to_int())
      expect lines.is_sorted()
      shown.append(lines)
    }

    expect shown.sorted() == written.lines
  })
}

// Changes one byte of the sample below its header, or cuts it off there.
test "a damaged file is refused, or has each row listed once" (position: u16, new_byte: u8?) {
  var input = copy sample
  first_row = sample.find_or_end('\n') + 1
  index = first_row + Int(position) % (sample.size - first_row)
  if new_byte is some(byte) { input[index] = byte } else { input.truncate(index) }

  with_tool(() => {
    result = run_command("- -p 1", input: input)
    if result.exit_code != 0 {
      expect result.exit_code is 1 | 2 and result.stdout == ""
      return
    }

    (_, some(lists)) = result.stdout.cut_text("\nFitted (") else panic("this isn't a report")
    listed = lists.lines().filter_map(line => line.trim().cut(' ').0.to_int())
    var expected = List<Int>()
    for at, line in input.utf8_lossy().lines().flat_map(line => line.split('\r').list()) {
      if at > 0 and not line.is_empty() { expected.push(at + 1) }
    }

    expect listed.sorted() == expected
  })
}

test "a file with no parcel_id column is fitted, with a warning" {
  input = """
    {eight_sales.text().replace("parcel_id", "PIN")}
    {eight_sales.row("E-106")}
    E-109,1760,,30,7,283000
    """
  report = """
    Penalty: 0.1
    Threshold: 3
    Parcels: 9 fitted, 1 excluded
    Warning: no parcel_id for 9 of the fitted parcels, so one that's on two rows may be predicted from its own price

    Coefficients
    intercept    -203704.95
    living_area    85.97336
    lot_size      37.940246
    age           763.43636
    rooms         4829.1168

    Flagged (0)

    Fitted (9)
    line  parcel  sale_price  predicted   residual  standardized
       2  -        228000.00  162077.81   65922.19          1.07
       3  -        297500.00  251116.11   46383.89          0.74
       4  -        166000.00  131302.26   34697.74          0.42
       5  -        391000.00  317963.43   73036.57          1.04
       6  -        249000.00  328214.57  -79214.57         -0.81
       7  -        189000.00  270852.80  -81852.80         -1.53
       8  -        211500.00  204539.17    6960.83          0.07
       9  -        446000.00  409214.35   36785.65          0.31
      10  -        189000.00  270852.80  -81852.80         -1.53

    Excluded (1)
    line  parcel  reason
      11  -       lot_size is missing
    """
  expect_report("- -p 0.1", input, report)
}

test "the warning of blank ids comes first, and counts only fitted parcels" {
  input = """
    {eight_sales.up_to("E-103").with_cell("E-102", "parcel_id", "")}
    ,1760,,30,7,283000
    """
  report = """
    Penalty: 1
    Threshold: 3
    Parcels: 3 fitted, 1 excluded
    Warning: no parcel_id for 1 of the fitted parcels, so one that's on two rows may be predicted from its own price
    Warning: 3 of the fitted parcels can't be flagged, as there are too few sales to standardize their residuals

    Coefficients
    intercept     46268.677
    living_area   40.078213
    lot_size      15.680041
    age          -1233.3137
    rooms         16445.763

    Flagged (0)

    Fitted (3)
    line  parcel  sale_price  predicted   residual  standardized
       2  E-101    228000.00  221182.70    6817.30             -
       3  -        297500.00  315933.57  -18433.57             -
       4  E-103    166000.00  185570.82  -19570.82             -

    Excluded (1)
    line  parcel  reason
       5  -       lot_size is missing
    """
  expect_report("- -p 1", input, report)
}

test "a drawn file's report warns of just the fitted parcels that have no id" (seed: u32) {
  var file = draw_file(seed)

  // Few drawn files have every id, so they're also tried with the blanks filled in.
  if each(false, true) {
    for edit row in file.rows {
      if row.cells["parcel_id"].text == "" { row.cells["parcel_id"].text = "X" }
    }
  }

  fitted = expected_lists(file, is_narrowed: true).fitted
  if fitted.size < 2 { return }

  count = fitted.count(row => row.contains(" - "))
  warning = "Warning: no parcel_id for {count} of the fitted parcels, "
    + "so one that's on two rows may be predicted from its own price"
  with_tool(() => {
    lines = run_command("- -p 1 -w 'year >= 2021'", input: file.written().text).stdout.lines()
    expect lines[3].starts_with("Parcels: {fitted.size} fitted, ")
    expect lines.count(line => line.contains("no parcel_id")) == min(count, 1)
    if count > 0 { expect lines[4] == warning }
  })
}
