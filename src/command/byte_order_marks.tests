// Byte order marks, which may start any row of a file that was joined from several exports.
import random
import server/scenarios { run_command }
import ../drawn_sales { draw_file, last_line }
import ../main { expect_report, with_tool }
import ../messages
import ../sales_file
import ./sheets { eight_sales, ten_sales }
import ./stray_quotes { with_stray_quotes }

with scenarios

// Puts one or two byte order marks at the start of some of these lines.
fn with_marks(text: Str, lines: [Int], seed: Int) -> Text {
  var rng = random.new(seed), marked = "", line = 1, previous = '\n'
  for char in text.chars {
    starts_line = previous == '\n' or (previous == '\r' and char != '\n')
    if starts_line {
      if lines.has(line) { marked.add("\u{feff}".repeat(rng.below(3))) }
      line += 1
    }

    marked.push_char(char)
    previous = char
  }

  marked
}

// Why a file is unusable, or else the lines that its quotes join.
fn verdict_on_quotes(lines: [Text]) -> Text {
  file = sales_file.read(lines.join("\n")) catch problem { return messages.unusable(problem) }
  "{file.spans}"
}

test "a byte order mark doesn't let a repeated parcel predict itself" {
  input = """
    {eight_sales.up_to("E-105")}
    E-107,1290,6100,55,6,201500
    {eight_sales.row("E-108")}
    E-110,1530,4500,18,5,262000
    {eight_sales.row("E-106")}
    \u{feff}{eight_sales.row("E-106")}
    \u{feff}
    \u{feff}"E-101",1420,5200,48,6,228000
    \u{feff}E-111,1970,8800,67,8,291000
    """
  report = """
    Penalty: 0.1
    Threshold: 3
    Parcels: 10 fitted, 2 excluded

    Coefficients
    intercept      78395.04
    living_area    107.3686
    lot_size      18.373395
    age          -1180.9326
    rooms        -11250.526

    Flagged (1)
    line  parcel  sale_price  predicted    residual  standardized
      10  E-106    189000.00  300847.63  -111847.63        -20.71

    Fitted (10)
    line  parcel  sale_price  predicted    residual  standardized
       2  E-101    228000.00  191952.29    36047.71          0.71
       3  E-102    297500.00  272371.68    25128.32          0.50
       4  E-103    166000.00  157445.29     8554.71          0.15
       5  E-104    391000.00  366778.02    24221.98          0.45
       6  E-105    249000.00  302886.51   -53886.51         -0.81
       7  E-107    201500.00  191360.69    10139.31          0.16
       8  E-108    446000.00  422622.34    23377.66          0.35
       9  E-110    262000.00  226865.64    35134.36          0.50
      10  E-106    189000.00  300847.63  -111847.63        -20.71
      14  E-111    291000.00  260994.27    30005.73          0.37

    Excluded (2)
    line  parcel  reason
      11  E-106   parcel_id is already in the fit, from an earlier line
      13  E-101   parcel_id is already in the fit, from an earlier line
    """
  expect_report("- -p 0.1", input, report)
}

test "a byte order mark is no part of a group's name" {
  input = """
    neighbourhood,{ten_sales.header()}
    {ten_sales.rows("A", "F").lines().map(row => "Elmwood,{row}").join("\n")}
    \u{feff}Elmwood,{ten_sales.row("G")}
    Elmwood,{ten_sales.row("H")}
    \u{feff}"Elmwood",{ten_sales.row("I")}
    \u{feff},{ten_sales.row("J")}
    """
  report = """
    Penalty: 1
    Threshold: 3
    By: neighbourhood
    Parcels: 9 fitted, 1 excluded

    Coefficients
    group    fitted  intercept  living_area   lot_size         age      rooms
    Elmwood       9  73710.274    64.014658  5.5058915  -1415.8517  16725.505

    Flagged (0)

    Fitted (9)
    line  parcel  group    sale_price  predicted   residual  standardized
       2  A       Elmwood   228000.00  224774.51    3225.49          0.32
       3  B       Elmwood   297500.00  296367.69    1132.31          0.11
       4  C       Elmwood   166000.00  171072.65   -5072.65         -0.48
       5  D       Elmwood   391000.00  382701.18    8298.82          0.79
       6  E       Elmwood   249000.00  264774.96  -15774.96         -1.61
       7  F       Elmwood   201500.00  215649.56  -14149.56         -1.49
       8  G       Elmwood   446000.00  440860.83    5139.17          0.45
       9  H       Elmwood   262000.00  245446.53   16553.47          1.43
      10  I       Elmwood   291000.00  278657.87   12342.13          1.02

    Excluded (1)
    line  parcel  reason
      11  J       neighbourhood is missing
    """
  expect_report("- -p 1 --by neighbourhood", input, report)
}

test "byte order marks before any rows or blank lines change nothing in a report" (seed: u32) {
  written = draw_file(seed).written()

  // A file that's joined to itself has repeats, and a later header.
  text = "{written.text}\n{written.text.trim_prefix("\u{feff}")}"
  file = sales_file.read(text)
  outside_quotes = List
    .filled_by(last_line(text), index => index + 1)
    .filter(line => not file.spans.any(span => span.first < line <= span.last))
  command = each("- -p 1", "- -p 1 -b note -a year -s 'year > 2020'")
  with_tool(() => {
    expect run_command(command, input: with_marks(text, outside_quotes, seed))
      == run_command(command, input: text)
  })
}

test "byte order marks don't change which stray quotes are refused or pointed out" (seed: u32) {
  // Without the street's column, a mark comes just before one of a parcel's numbers.
  lines = with_stray_quotes(seed).map(line => "{line.cut(',').1 else ""}")
  expect verdict_on_quotes(lines.map(line => "\u{feff}{line}")) == verdict_on_quotes(lines)
}
