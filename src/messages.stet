// Says why a run ended without a report.
import ./condition { BadCondition }
import ./criteria { BadOption }
import ./exclusion { Reason }
import ./review { Refused }
import ./sales_file { Unusable }
import ./valuation { Refusal }

pub fn unusable(problem: Unusable) -> Text {
  match problem {
    :empty => "the sales file is empty"
    :not_csv(error) => "the sales file isn't valid CSV: line {error.line}: {error.kind.message()}"
    :missing_column(name) => "the sales file has no column named {name}"
    :repeated_column(name) => "the sales file has more than one column named {name}"
    :joined_parcels(line) => "a quote in the row on line {line} takes in a later parcel's line"
    :second_header(line) =>
      "the sales file has a second header on line {line}, which differs from the first"
  }
}

pub fn bad_option(failure: BadOption) -> Text {
  match failure.problem {
    :condition(mistake) => "{failure.option.flag}: {bad_condition(mistake)}"
    // A column that --where names and the file has twice is told as a fault of the file alone.
    :column(problem) if failure.option == :condition => unusable(problem)
    :column(problem) => "{failure.option.flag}: {unusable(problem)}"
  }
}

fn bad_condition(mistake: BadCondition) -> Text {
  match mistake {
    :syntax(message) => message
    :relation(name) => "put backticks around a column's name that has a dot, after {name}"
    :mixed_kinds(column) => "{column} is compared with values of different kinds"
    :unknown_column(name) => "no column is named {name}. If it's a value, put it in quotes"
    :quoted_column(name) => "{name} is a column, so write its name without quotes"
  }
}

// The refusal comes first, and then a line for each reason that parcels were excluded.
pub fn refused(failure: Refused) -> List<Text> {
  var counts = Map<Text, Int>()
  for parcel in failure.excluded {
    for reason in parcel.reasons { counts.increment(kind_of(reason)) }
  }

  why = match failure.cause {
    :whole_fit(refusal, usable) => explain(refusal, usable)
    :every_group => "no group can be fitted"
  }

  var lines: List<Text> = ["not fitted: {why}"]
  for reason, count in counts { lines.push("{count} excluded: {reason}") }
  lines
}

// With their lines, a roll's repeats would each be counted alone, and would bury the refusal.
fn kind_of(reason: Reason) -> Text {
  if reason is :taken(_) { "parcel_id is taken from another line" } else { reason.describe() }
}

fn explain(refusal: Refusal, usable: Size) -> Text {
  advice = "is constant or follows from the other features, so use a larger penalty"
  match refusal {
    :too_few_parcels(
      needed, wild,
    ) => "this penalty needs at least {needed} parcels, but has {usable - wild}"
      + if wild == 0 { "" } else { ", not counting {wild.with_noun("wild sale", "wild sales")}" }
    :too_few_without(label) =>
      "without the parcel on line {label.line}, too many of the others are wild"
    :undetermined(feature) => "{feature.name} {advice}"
    :undetermined_without(label, feature) =>
      "without the parcel on line {label.line}, {feature.name} {advice}"
  }
}
