// Quotes that join several lines into one row, and so may hide a parcel.
import random
import server/scenarios { run_command }
import ../main { listed, names, stopped, with_tool }
import ./sheets { ten_sales }

with scenarios

// A file with a parcel on each line, sound or not, and stray quotes in some of its cells.
pub fn with_stray_quotes(seed: Int) -> List<Text> {
  var rng = random.new(seed), lines: List<Text> = ["street,{names},note"]
  strays: List<Text> = [`"`, `"`, `"old`, `12"`, ` " `]
  for _ in 0..12 {
    width = if rng.below(4) == 0 { 2 + rng.below(8) } else { 7 }
    var cells = List.filled_by(width, _ => if rng.below(9) == 0 { "" } else { "{rng.below(99)}" })
    if rng.below(6) == 0 { cells[rng.below(width)] = strays[rng.below(strays.size)] }
    lines.push(cells.join(","))
  }

  lines
}

test "quotes that may be a note's or may hide a parcel are pointed out" {
  rows = ["{names},note", "1,1,1,1,1,", `2,,,,2,"old`, `3,3,3,3,3,main is 12"`, "4,4,4,4,5,"]
  with_tool(() => {
    printed = run_command("- -p 1", input: rows.join("\n")).stdout
    expect printed.ends_with("\n\nRows of several lines (1)\nfirst  last\n    3     4\n")
    expect printed.contains(
      "\nWarning: quotes join several lines in 1 row, so check that they hide no parcel."
        + " The lines are listed at the end.\n"
    )
  })
}

test "whatever quotes a file has, its report accounts for each line once" (seed: u32) {
  lines = with_stray_quotes(seed)
  with_tool(() => {
    result = run_command("- -p 1", input: lines.join("\n"))
    if result.exit_code != 0 {
      expect result.stdout == ""
      expect result.stderr.contains(if result.exit_code == 1 { "not fitted" } else { "quote" })
      return
    }

    rows = listed(result.stdout, "Fitted") + listed(result.stdout, "Excluded")
    var shown = rows.filter_map(words => words[0].to_int())
    if result.stdout.contains("\nWarning: quotes join several lines") {
      for words in listed(result.stdout, "Rows of several lines") {
        [first, last] = words.filter_map(word => word.to_int()) else panic("this isn't a range")
        for line in first + 1..=last { shown.push(line) }
      }
    }

    expect shown.sorted() == List.filled_by(lines.size - 1, index => index + 2)
  })
}

test "ditto marks in any column are refused, whatever else their lines hold" (seed: u32) {
  var lines = with_stray_quotes(seed).map(line => line.replace(`"`, ""))
  column = each(0..7)
  ditto = each(`"`, " \"\t")
  for index in [3, each(4, 7)] {
    var cells = lines[index].split(',').map(cell => "{cell}")
    cells.grow_to(column + 1, "")
    cells[column] = ditto
    lines[index] = cells.join(",")
  }

  with_tool(() => {
    expect run_command("- -p 1", input: lines.join("\n"))
      == stopped(2, "a quote in the row on line 4 takes in a later parcel's line")
  })
}

test "ditto marks that end two parcels' lines are refused" {
  input = ten_sales.up_to("H").with_column("street", "Oak", [("B", `"`), ("C", `"`)]).text()
  with_tool(() => {
    expect run_command("- -p 1", input: input)
      == stopped(2, "a quote in the row on line 3 takes in a later parcel's line")
  })
}
