// The reasons that a parcel is left out of the fit.

pub table Fault | phrase: Str {
  missing       | "is missing"
  cut_off       | "is missing, as the row is short"
  overrun       | "is followed by extra cells"
  not_a_number  | "isn't a number"
  not_a_date    | "isn't a date"
  not_yes_or_no | "isn't yes or no"
  negative      | "is negative"
  zero          | "is zero"
  out_of_range  | "is out of range"
  repeated      | "is already in the fit, from an earlier line"
  too_few_sales | "has too few sales"
  undetermined  | "has sales that don't determine a model"
}

pub type Reason =
  | field(Text, Fault)
  | outside_condition(columns: List<Text>)
  | untestable(columns: List<Text>)
  | taken(line: Size)

pub type Reasons = List<Reason> where it.size > 0

pub fn Reason.describe(self) -> Text {
  match self {
    :field("", fault) => "a column with no name {fault.phrase}"
    :field(column, fault) => "{column} {fault.phrase}"
    :outside_condition(columns) => "outside {condition_on(columns)}"
    :untestable(columns) => "can't test {condition_on(columns)}"
    :taken(line) => "parcel_id is taken from line {line}"
  }
}

fn condition_on(columns: [Text]) -> Text {
  if columns.is_empty() { "the condition" } else { "the condition on {columns.join(", ")}" }
}
