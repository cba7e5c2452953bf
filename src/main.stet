// The command line, and all of the program's input and output.
import cli
import io
import system
import ./condition { Draft }
import ./criteria { BadOption, Request }
import ./features { Feature }
import ./messages
import ./method { Method }
import ./outliers { Threshold }
import ./report
import ./review { Refused, Settings }
import ./ridge { Penalty }
import ./sales_file { SalesFile, Unusable, column_name, price_column }
import ./trim { Factor }

type TypedColumn = Text where is_other_column(it), "has to name a column other than sale_price"

// A feature enters the predictions, which an assessed value mustn't.
type AssessedColumn = TypedColumn
  where Feature.from_name(column_name(it)) is none, "can't name living_area, lot_size, age or rooms"

fn is_other_column(typed: Str) -> Bool {
  name = column_name(typed)
  name != "" and name != price_column
}

fn is_same_column(typed: Str?, other: Str?) -> Bool {
  (typed, other) is (some(a), some(b)) and column_name(a) == column_name(b)
}

// Fits property values by ridge regression, and flags parcels whose prices are far from what the
// other sales imply. SALES is a CSV file, or - for standard input, with the columns living_area,
// lot_size, age, rooms and sale_price, and optionally parcel_id.
data Options {
  file: cli.FileOrDash,
  penalty: Penalty,  // the ridge penalty, which is 0 for ordinary least squares
  threshold: Threshold = 3,  // flag standardized residuals of this size or more
  trim: Factor?,  // leave out sales whose price per area is over this factor from the median
  condition: Text?,  // fit only the parcels that meet this, as in 'neighbourhood = "Elmwood"'
  by: TypedColumn?,  // fit a separate model for each value in this column
  assessed: AssessedColumn?,  // judge this column's values in place of the sale prices
  sales: Text?,  // fit only the sales that meet this, and count the other parcels as unsold
}
  where not is_same_column(by, assessed), "--by and --assessed name the same column",
    sales is none or assessed is not none, "--sales needs --assessed"

Options is cli.Cli {
  file as "SALES",
  penalty as "-p --penalty NUMBER",
  threshold as "-t --threshold NUMBER",
  trim as "--trim FACTOR",
  condition as "-w --where CONDITION",
  by as "-b --by COLUMN",
  assessed as "-a --assessed COLUMN",
  sales as "-s --sales CONDITION"
}

const exit_refused: u8 = 1
const exit_bad_input: u8 = 2
const exit_output_lost: u8 = 3

type NotUtf8 {}

fn read_file(file: cli.FileOrDash) -> SalesFile {
  reader = io.reader_or_stdin(file.path())
  text = reader.read_all().into_text() else fail NotUtf8 {}
  sales_file.read(text)
}

fn report_text(options: Options) -> Text {
  request = Request {
    condition: options.condition.map(typed => Draft.of(typed)),
    sales: options.sales.map(typed => Draft.of(typed)),
    by: options.by.map(typed => column_name(typed)),
    assessed: options.assessed.map(typed => column_name(typed)),
  }

  // A condition's mistake doesn't wait for a file that couldn't explain it, and is reported ahead
  // of a file that can't be used.
  if not request.needs_header() { request.check_alone() }
  file = read_file(options.file) catch problem {
    request.check_alone()
    fail problem
  }

  settings = Settings {
    method: Method { penalty: options.penalty, trim: options.trim },
    threshold: options.threshold,
    criteria: request.checked(file.header),
  }

  report.write(review.review(file, settings))
}

// Prints the lines on standard error, with any control characters escaped, and returns the code.
fn stop(exit_code: u8, lines: [Text]) -> u8 {
  for line in lines {
    _ = io.report(exit_code, "hedonic: {system.unquoted_line(line)}")
  }

  exit_code
}

fn main() -> u8 {
  options = cli.read<Options>("hedonic", reject_repeats: true) catch e { return cli.report(e) }
  text = report_text(options) catch e {
    return match e {
      io.Error(problem) => stop(exit_bad_input, ["{problem}"])
      NotUtf8(_) => stop(exit_bad_input, ["the sales file isn't UTF-8 text"])
      Unusable(problem) => stop(exit_bad_input, [messages.unusable(problem)])
      BadOption(failure) => stop(exit_bad_input, [messages.bad_option(failure)])
      Refused(failure) => stop(exit_refused, messages.refused(failure))
    }
  }

  io.with_stdout(print => print(text)) catch e {
    return stop(exit_output_lost, ["the report is incomplete: {e.text()}"])
  }

  0
}
