// Writes a review as plain text.
import printf
import unicode
import ./criteria { Criteria }
import ./features { Feature }
import ./groups { GroupModel }
import ./review { Models, Review, Settings }
import ./ridge { Model }
import ./sales_file { Span }
import ./screening { Excluded }
import ./trim
import ./valuation { Appraisal, Label, Parcel }

const coefficient_names: List<Text> = ["intercept"] + Feature.all.map(feature => "{feature.name}")

pub fn write(review: Review) -> Text {
  // The report ends with the review's lists, each under its own title, and then any spans.
  claim result.ends_with(
    "\nFlagged ({review.flagged.size})\n{appraisal_table(review.flagged, review.settings.criteria)}"
      + (if review.settings.method.trim is none {
        ""
      } else {
        "\nWild ({review.wild.size})\n{wild_table(review.wild, review.settings.criteria)}"
      })
      + "\nFitted ({review.fitted.size})\n{appraisal_table(review.fitted, review.settings.criteria)}"
      + (if review.settings.criteria.assessed is none {
        ""
      } else {
        "\nUnsold ({review.unsold.size})\n{appraisal_table(review.unsold, review.settings.criteria)}"
      })
      + "\nExcluded ({review.excluded.size})\n{exclusion_table(review.excluded)}"
      + (if review.spans.is_empty() {
        ""
      } else {
        "\nRows of several lines ({review.spans.size})\n{span_table(review.spans)}"
      })
  )

  // No parcel is valued without an id unless the report warns of it, with their number.
  spec without_id = review.fitted.count(it => it.parcel.label.id is none)
    + review.unsold.count(it => it.parcel.label.id is none)
  claim if without_id > 0 {
    result.contains("Warning: no parcel_id for {without_id} of the {counted(review)} parcels, ")
  }

  Review { flagged, wild, fitted, unsold, excluded, spans, .. } = review
  criteria = review.settings.criteria
  is_trimmed = review.settings.method.trim is not none
  is_assessed = criteria.assessed is not none
  settings_lines(review.settings)
    + count_line(review)
    + warning_lines(review)
    + section("Coefficients", coefficient_table(review.models))
    + section("Flagged ({flagged.size})", appraisal_table(flagged, criteria))
    + section("Wild ({wild.size})", wild_table(wild, criteria), is_shown: is_trimmed)
    + section("Fitted ({fitted.size})", appraisal_table(fitted, criteria))
    + section("Unsold ({unsold.size})", appraisal_table(unsold, criteria), is_shown: is_assessed)
    + section("Excluded ({excluded.size})", exclusion_table(excluded))
    + section("Rows of several lines ({spans.size})", span_table(spans), is_shown: spans.size > 0)
}

// A blank line parts each section from what's above it.
fn section(title: Str, body: Str, is_shown: Bool = true) -> Text {
  if is_shown { "\n{title}\n{body}" } else { "" }
}

fn settings_lines(settings: Settings) -> Text {
  var text = "Penalty: {settings.method.penalty}\nThreshold: {settings.threshold}\n"
  if settings.method.trim is some(factor) { text.add("Trim: {factor}\n") }
  text.add(option_line("Condition", settings.criteria.condition?.typed))
  text.add(option_line("Sales", settings.criteria.sales?.typed))
  text.add(option_line("By", settings.criteria.by))
  text.add(option_line("Assessed", settings.criteria.assessed))
  text
}

fn option_line(title: Str, given: Str?) -> Text {
  if given is some(typed) { "{title}: {printf.replace_control_chars(typed)}\n" } else { "" }
}

fn count_line(review: Review) -> Text {
  var text = "Parcels: {review.fitted.size} fitted, "
  if review.settings.criteria.assessed is not none { text.add("{review.unsold.size} unsold, ") }
  text + "{review.excluded.size} excluded\n"
}

// Each warning is a line, or is empty if there's nothing to warn of.
fn warning_lines(review: Review) -> Text {
  id_warning(review) + score_warning(review) + assessed_warning(review) + span_warning(review.spans)
}

fn id_warning(review: Review) -> Text {
  count = count_valued(review, appraisal => appraisal.parcel.label.id is none)
  if count == 0 { return "" }
  "Warning: no parcel_id for {count} of the {counted(review)} parcels, "
    + "so one that's on two rows may be predicted from its own price\n"
}

// Without this, an empty flagged list would read as a clean bill of health.
fn score_warning(review: Review) -> Text {
  count = count_valued(review, appraisal => appraisal.estimate.standard_error is none)
  if count == 0 { return "" }
  "Warning: {count} of the {counted(review)} parcels can't be flagged, "
    + "as there are too few sales to standardize their residuals\n"
}

fn assessed_warning(review: Review) -> Text {
  column = review.settings.criteria.assessed else return ""
  count = count_valued(review, appraisal => appraisal.parcel.judged is none)
  if count == 0 { return "" }
  "Warning: no usable {printf.replace_control_chars(column)} for {count} of the valued parcels\n"
}

fn span_warning(spans: [Span]) -> Text {
  if spans.is_empty() { return "" }
  "Warning: quotes join several lines in {spans.size.with_noun("row", "rows")}, "
    + "so check that they hide no parcel. The lines are listed at the end.\n"
}

fn count_valued(review: Review, is_counted: fn(Appraisal) -> Bool) -> Int {
  review.fitted.count(is_counted) + review.unsold.count(is_counted)
}

// What the warnings call the parcels that they count.
fn counted(review: Review) -> Text {
  if review.settings.criteria.assessed is none { "fitted" } else { "valued" }
}

fn coefficient_table(models: Models) -> Text {
  match models {
    :whole(model) => {
      cells = coefficient_cells(model)
      rows: List<List<Text>> = List.filled_by(cells.size, i => [coefficient_names[i], cells[i]])
      unicode.format_table(rows, [:left, :right])
    }
    :by_group(each_group) => {
      var rows: List<List<Text>> = [["group", "fitted"] + coefficient_names]
      for fit in each_group { rows.push(group_row(fit)) }
      unicode.format_table(rows, [:left, :right, :right, :right, :right, :right, :right])
    }
  }
}

fn group_row(fit: GroupModel) -> List<Text> {
  [fit.group else "-", "{fit.fitted}"] + coefficient_cells(fit.model)
}

fn coefficient_cells(model: Model) -> List<Text> {
  values = [model.intercept()] + Feature.all.map(feature => model.coefficients.get(feature))
  values.map(value => printf.format_double(value, 'g', 8))
}

fn appraisal_table(appraisals: [Appraisal], criteria: Criteria) -> Text {
  var headings = sale_headings(criteria)
  if criteria.assessed is not none { headings.push("assessed") }
  headings += ["predicted", "residual", "standardized"]
  list_table(headings, appraisals, it => appraisal_cells(it, criteria, headings.size))
}

fn wild_table(wild: [Appraisal], criteria: Criteria) -> Text {
  headings = sale_headings(criteria) + ["rate", "median"]
  list_table(headings, wild, it => wild_cells(it, criteria, headings.size))
}

fn exclusion_table(excluded: [Excluded]) -> Text {
  list_table(["line", "parcel", "reason"], excluded, it => exclusion_cells(it))
}

fn span_table(spans: [Span]) -> Text {
  list_table(["first", "last"], spans, span => ["{span.first}", "{span.last}"])
}

// An empty list has no headings either.
fn list_table<T>(headings: List<Text>, items: [T], cells_of: fn(T) -> List<Text>) -> Text {
  if items.is_empty() { return "" }
  unicode.format_table(list_rows(headings, items, cells_of), headings.map(it => alignment(it)))
}

fn list_rows<T>(
  headings: List<Text>,
  items: [T],
  cells_of: fn(T) -> List<Text>,
) -> List<List<Text>> {
  // Below the headings, each item has one row, in order.
  claim result.size == items.size + 1
  claim every i, item in items { result[i + 1] == cells_of(item) }

  var rows = List<List<Text>>()
  rows.push(headings)
  for item in items { rows.push(cells_of(item)) }
  rows
}

fn alignment(heading: Str) -> unicode.Align {
  if heading is "parcel" | "group" | "reason" { :left } else { :right }
}

spec fn starts_with_label(cells: [Text], label: Label) -> Bool {
  cells.size >= 2 and cells[0] == "{label.line}" and if label.id is some(id) { cells[1] == id }
}

fn appraisal_cells(appraisal: Appraisal, criteria: Criteria, width: Size) -> List<Text> {
  claim starts_with_label(result, appraisal.parcel.label)

  var cells = sale_cells(appraisal.parcel, criteria, width)
  if criteria.assessed is not none { cells.push(number_cell(appraisal.parcel.judged)) }
  cells.push(number_cell(appraisal.estimate.prediction))
  cells.push(number_cell(appraisal.residual()))
  cells.push(number_cell(appraisal.standardized()))
  cells
}

fn wild_cells(appraisal: Appraisal, criteria: Criteria, width: Size) -> List<Text> {
  claim starts_with_label(result, appraisal.parcel.label)

  var cells = sale_cells(appraisal.parcel, criteria, width)
  cells.push(number_cell(appraisal.parcel.sale().map(sale => trim.rate(sale))))
  cells.push(number_cell(appraisal.wild_median))
  cells
}

fn exclusion_cells(parcel: Excluded) -> List<Text> {
  claim starts_with_label(result, parcel.label)

  label_cells(parcel.label) + [parcel.reasons.map(reason => reason.describe()).join("; ")]
}

fn sale_headings(criteria: Criteria) -> List<Text> {
  var headings: List<Text> = ["line", "parcel"]
  if criteria.by is not none { headings.push("group") }
  headings + ["sale_price"]
}

fn sale_cells(parcel: Parcel, criteria: Criteria, width: Size) -> List<Text> {
  // The row is given just the room that it needs, as there may be a million of them.
  var cells = List<Text>()
  cells.reserve(width)
  cells.append(label_cells(parcel.label))
  if criteria.by is not none { cells.push(parcel.group else "-") }
  cells.push(number_cell(parcel.price()))
  cells
}

fn label_cells(label: Label) -> List<Text> { ["{label.line}", label.id else "-"] }

fn number_cell(number: F64?) -> Text { number.map(it => it.to_fixed(2)) else "-" }
