// Mistakes in the options, and in the conditions and columns that they give.
import server/scenarios { CommandResult, run_command, start_command }
import ../main { stopped, with_tool }
import ./sheets { eight_sales, elmwood_roll, ten_sales }

with scenarios

fn quoted_column(name: Str) -> CommandResult {
  stopped(2, "--where: {name} is a column, so write its name without quotes")
}

test "a penalty or a threshold that's out of range is rejected" {
  options = each("", "-p -1", "-p nan", "-p inf", "-p x", "-p 1 -t -1", "-p 1 -t nan")
  with_tool(() => {
    result = run_command("sales.csv {options}")
    expect result.exit_code == 2 and result.stdout == ""
  })
}

test "--trim has to be a finite number above 1" {
  factor = each("1", "0.5", "0", "-2", "nan", "inf", "1e999", "x", "''", "", "2 --trim 3")
  with_tool(() => {
    result = run_command("- -p 1 --trim {factor}", input: eight_sales.text())
    expect result.exit_code == 2 and result.stdout == "" and result.stderr.contains("--trim")
  })
}

test "a second condition is rejected, so that it can't replace the first" {
  with_tool(() => {
    result = run_command(`sales.csv -p 1 -w 'neighbourhood = "Elmwood"' -w 'parcel_id != "E-106"'`)
    expect result.exit_code == 2 and result.stdout == ""
    expect result.stderr.contains(" was given twice")
  })
}

test "--sales needs --assessed" {
  with_tool(() => {
    expect run_command("- -p 1 --sales 'sale_year >= 2026'", input: elmwood_roll.text())
      == stopped(2, "--sales needs --assessed (see --help)")
  })
}

test "an option has to name just one column, and not the price" {
  option = each("--by", "--assessed")
  with_tool(() => {
    for name in ["Sale Price", " "] {
      expect run_command("- -p 1 {option} '{name}'", input: elmwood_roll.text())
        == stopped(2, "{option}: has to name a column other than sale_price (see --help)")
    }

    expect run_command("- -p 1 {option} 'Tax Area'", input: elmwood_roll.text())
      == stopped(2, "{option}: the sales file has no column named tax_area")
    expect run_command(
      "- -p 1 {option} town",
      input: eight_sales.with_column("town,Town", "1,1").text(),
    ) == stopped(2, "{option}: the sales file has more than one column named town")
  })
}

test "--assessed can't name a feature, though --by can" {
  name = each("living_area", "Lot Size", " AGE ", "rooms")
  with_tool(() => {
    expect run_command("- -p 1 --assessed '{name}'", input: eight_sales.text())
      == stopped(2, "--assessed: can't name living_area, lot_size, age or rooms (see --help)")
    expect run_command("- -p 1 --by rooms", input: eight_sales.text()).exit_code == 0
  })
}

test "--by and --assessed can't name the same column" {
  with_tool(() => {
    expect run_command("- -p 1 -b assessed_value -a 'Assessed Value'", input: elmwood_roll.text())
      == stopped(2, "--by and --assessed name the same column (see --help)")
  })
}

test "a mistake in the condition is reported" {
  with_tool(() => {
    expect run_command("sales.csv -p 1 -w 'yeer > 2020'")
      == stopped(2, "--where: no column is named yeer. If it's a value, put it in quotes")
    expect run_command("sales.csv -p 1 -w 'age in (1, true)'")
      == stopped(2, "--where: age is compared with values of different kinds")
    expect run_command("sales.csv -p 1 -w 'age >'")
      == stopped(2, "--where: expected a name or a value at byte 5")
  })
}

test "a mistake in --sales is reported as one in --where is, under its own name" {
  typed = each(
    "yeer > 2020",
    "age in (1, true)",
    "age >",
    `"lot size" > 5000`,
    `"age" < rooms`,
    "owner.age > 1",
  )
  with_tool(() => {
    as_where = run_command("- -p 1 -a assessed_value -w '{typed}'", input: elmwood_roll.text())
    expect as_where.stderr.starts_with("hedonic: --where: ")
    expect run_command("- -p 1 -a assessed_value -s '{typed}'", input: elmwood_roll.text())
      == CommandResult { exit_code: 2, stderr: as_where.stderr.replace("--where", "--sales") }
  })
}

test "--sales can't name a column that the file has twice" {
  with_tool(() => {
    expect run_command(
      "- -p 1 -a value -s 'town = 1'",
      input: eight_sales.with_column("value,town,Town", "1,1,1").text(),
    ) == stopped(2, "--sales: the sales file has more than one column named town")
  })
}

test "a column's name in quotes isn't put in order as a text" {
  with_tool(() => {
    expect run_command(`- -p 1 -w '"lot size" > living_area'`, input: eight_sales.text())
      == quoted_column("lot_size")
    expect run_command(
      `- -p 1 -w 'age < 40 or not (sale_price <= "Assessed Value")'`,
      input: eight_sales.with_column("Assessed Value", "300000").text(),
    ) == quoted_column("assessed_value")
  })
}

test "a quoted column is named ahead of the condition's other mistakes" {
  typed = each(
    `"lot size" > 5000`,
    `"x" <= "lot size"`,
    `"lot size" > living_area and living_area > 1000`,
    `yeer > 2020 and age < "lot size"`,
    `owner.age >= "lot size"`,
  )
  with_tool(() => {
    expect run_command("sales.csv -p 1 -w '{typed}'") == quoted_column("lot_size")
  })
}

test "a condition's own mistake is reported if its texts name no column of a usable file" {
  command = each(
    `sales.csv -w '"lot" > 5000'`,
    `sales.csv -w '"lot size" = 5000'`,
    `missing.csv -w '"lot size" > 5000'`,
  )
  with_tool(() => {
    expect run_command("{command} -p 1")
      == stopped(2, "--where: a comparison has no column. Write a column's name without quotes")
  })
}

test "a quoted column in --sales is named ahead of its other mistake" {
  input = ten_sales.with_column("assessed_value", "250000").text()
  with_tool(() => {
    expect run_command(`- -p 1 -a assessed_value -s '"lot size" > 5000'`, input: input)
      == stopped(2, "--sales: lot_size is a column, so write its name without quotes")
  })
}

test "a column that --where names and the file has twice is told as the file's fault" {
  input = eight_sales.with_column("town,Town", "1,1").text()
  with_tool(() => {
    expect run_command("- -p 1 -w 'town = 1'", input: input)
      == stopped(2, "the sales file has more than one column named town")
  })
}

test "a condition's own mistake comes first, and then the columns in the order of the options" {
  (options, first) = each(
    (`-w '"lot" > 1' -s 'age >'`, "--where: a comparison has no column"),
    (`-w '"age" > 1' -s 'age >'`, "--where: age is a column"),
    (`-w '"age" > rooms' -s 'age >'`, "--sales: expected a name"),
    (`-w 'yeer > 1' -s '"age" > 1'`, "--sales: age is a column"),
    (`-w 'yeer > 1' -s '"lot" > 1'`, "--sales: a comparison has no column"),
    (`-w 'yeer > 1' -s '"age" > rooms'`, "--where: no column is named yeer"),
    (`-s 'yeer > 1' -b town`, "--sales: no column is named yeer"),
    (`-b town`, "--by: the sales file has no column named town"),
  )
  with_tool(() => {
    result = run_command("sales.csv -p 1 -a value {options}")
    expect result.exit_code == 2 and result.stderr.starts_with("hedonic: {first}")
  })
}

test "a mistake that no header could explain doesn't wait for the file" {
  options = each("-w 'age >'", `-w '"age" = 1'`, `-w '"age" > rooms' -s 'age in (1, true)'`)
  with_tool(() => {
    process = start_command("- -p 1 -a value {options}")
    expect process.wait_for_exit(1m) == 2
  })
}
