// Runs the real main on a simulated machine. The tests of each subject are in command/, and use the
// helpers here.
import server/scenarios { CommandResult, run_command, start_command }
import ./command/sheets { ten_sales }

with scenarios

pub const sample: [u8] = embed "../examples/sales.csv"
const sample_report: [u8] = embed "../examples/report.txt"
pub const names = "living_area,lot_size,age,rooms,sale_price"
const three_sales = "{names}\n1000,5000,10,4,100\n2000,4000,30,6,200\n3000,7000,20,9,400\n"

pub fn with_tool(scene: fn()) {
  scenarios.run(main, autostart: false, files: [("sales.csv", sample.utf8_lossy())], scene)
}

pub fn stopped(exit_code: u8, message: Str) -> CommandResult {
  CommandResult { exit_code, stderr: "hedonic: {message}\n" }
}

// The command has to succeed on this standard input, and print just this report.
pub fn expect_report<T: Shown>(command: Str, input: T, report: Str) {
  with_tool(() => {
    expect run_command(command, input: "{input}") == CommandResult { stdout: "{report}\n" }
  })
}

// The rows of one of a report's lists, each split into words. Its title has to count them.
pub fn listed(printed: Str, title: Str) -> List<List<Text>> {
  (_, some(rest)) = printed.cut_text("\n\n{title} (") else panic("this isn't a report")
  lines = rest.cut_text("\n\n").0.lines()
  rows = lines.last_items(max(lines.size - 2, 0)).map(line => line.words().map(word => "{word}"))
  expect lines[0] == "{rows.size})"
  rows
}

test "the sample's report, from a file or from standard input" {
  expected = CommandResult { stdout: sample_report.utf8_lossy() }
  with_tool(() => {
    expect run_command("sales.csv --penalty 0.1") == expected
    expect run_command("- -p 0.1 -t 3", input: sample) == expected
  })
}

test "the threshold decides what's flagged" {
  with_tool(() => {
    expect run_command("sales.csv -p 0.1 -t 100").stdout.contains("\nFlagged (0)\n\nFitted (14)\n")
    expect run_command("sales.csv -p 0.1 -t 0").stdout.contains("\nFlagged (14)\n")
  })
}

test "a penalty of zero on fewer parcels than features is refused" {
  with_tool(() => {
    expect run_command("- -p 0", input: "{three_sales}1,1,1,1,\n1,1,1,1,\n") == stopped(
      1,
      "not fitted: this penalty needs at least 6 parcels, but has 3\n"
        + "hedonic: 2 excluded: sale_price is missing",
    )
  })
}

test "a penalty of zero is refused if just one parcel has a lot" {
  var input = ten_sales.up_to("H")
  for id in "ABCEFGH".chars { input = input.with_cell("{id}", "lot_size", "0") }
  with_tool(() => {
    expect run_command("- -p 0", input: input.text()) == stopped(
      1,
      "not fitted: without the parcel on line 5, lot_size is constant or follows from the other"
        + " features, so use a larger penalty",
    )
  })
}

test "a penalty fits fewer parcels than features, with a warning that none can be flagged" {
  with_tool(() => {
    result = run_command("- -p 1", input: three_sales)
    expect result.exit_code == 0
    expect result.stdout.contains("\nWarning: 3 of the fitted parcels can't be flagged, ")
  })
}

test "a reader that goes away ends the tool with 141" {
  with_tool(() => {
    process = start_command("sales.csv -p 1")
    process.close_output()
    expect process.wait_for_exit(1m) == 141
  })
}
