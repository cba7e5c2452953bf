// Writes a review as plain text.
import printf
import unicode
import ./features { Feature }
import ./review { Review }
import ./ridge { Model }
import ./sales_file { Span }
import ./screening { Excluded }
import ./valuation { Appraisal, Label }

pub fn write(review: Review) -> Text {
  // The report ends with the review's three lists, each under its own title, and then any spans.
  claim result.ends_with(
    "\nFlagged ({review.flagged.size})\n{appraisal_table(review.flagged)}"
      + "\nFitted ({review.fitted.size})\n{appraisal_table(review.fitted)}"
      + "\nExcluded ({review.excluded.size})\n{exclusion_table(review.excluded)}"
      + span_section(review.spans)
  )

  // No parcel is fitted without an id unless the report warns of it, with their number.
  spec without_id = review.fitted.count(it => it.parcel.label.id is none)
  claim if without_id > 0 {
    result.contains("Warning: no parcel_id for {without_id} of the fitted parcels, ")
  }

  sections: List<Text> = [
    summary(review),
    "Coefficients\n{coefficient_table(review.model)}",
    "Flagged ({review.flagged.size})\n{appraisal_table(review.flagged)}",
    "Fitted ({review.fitted.size})\n{appraisal_table(review.fitted)}",
    "Excluded ({review.excluded.size})\n{exclusion_table(review.excluded)}",
  ]
  sections.join("\n") + span_section(review.spans)
}

fn summary(review: Review) -> Text {
  var text = "Penalty: {review.settings.penalty}\nThreshold: {review.settings.threshold}\n"
  if review.settings.criteria.condition is some(condition) {
    text.add("Condition: {printf.replace_control_chars(condition.typed)}\n")
  }

  text.add("Parcels: {review.fitted.size} fitted, {review.excluded.size} excluded\n")

  without_id = review.fitted.count(appraisal => appraisal.parcel.label.id is none)
  if without_id > 0 {
    text.add("Warning: no parcel_id for {without_id} of the fitted parcels, ")
    text.add("so one that's on two rows may be predicted from its own price\n")
  }

  // Without this, an empty flagged list would read as a clean bill of health.
  unscored = review.fitted.count(appraisal => appraisal.standardized() is none)
  if unscored > 0 {
    text.add("Warning: {unscored} of the fitted parcels can't be flagged, ")
    text.add("as there are too few sales to standardize their residuals\n")
  }

  if not review.spans.is_empty() {
    text.add("Warning: quotes join several lines in {review.spans.size.with_noun("row", "rows")}, ")
    text.add("so check that they hide no parcel. The lines are listed at the end.\n")
  }

  text
}

fn coefficient_table(model: Model) -> Text {
  var rows: List<List<Text>> = [coefficient_row("intercept", model.intercept())]
  for feature in Feature.all {
    rows.push(coefficient_row(feature.name, model.coefficients.get(feature)))
  }

  unicode.format_table(rows, [:left, :right])
}

fn coefficient_row(name: Str, value: F64) -> List<Text> {
  [name, printf.format_double(value, 'g', 8)]
}

fn label_cells(label: Label) -> List<Text> { ["{label.line}", label.id else "-"] }

spec fn starts_with_label(cells: [Text], label: Label) -> Bool {
  cells.size >= 2 and cells[0] == "{label.line}" and if label.id is some(id) { cells[1] == id }
}

fn appraisal_rows(appraisals: [Appraisal]) -> List<List<Text>> {
  // Below the headings, each parcel has one row, in order.
  claim result.size == appraisals.size + 1
  claim every i, appraisal in appraisals {
    starts_with_label(result[i + 1], appraisal.parcel.label)
  }

  var rows = List<List<Text>>()
  rows.push(["line", "parcel", "sale_price", "predicted", "residual", "standardized"])
  for appraisal in appraisals {
    rows.push(
      label_cells(appraisal.parcel.label) + [
        appraisal.parcel.sale.price.to_fixed(2),
        appraisal.estimate.prediction.to_fixed(2),
        appraisal.residual().to_fixed(2),
        appraisal.standardized().map(score => score.to_fixed(2)) else "-",
      ]
    )
  }

  rows
}

fn appraisal_table(appraisals: [Appraisal]) -> Text {
  if appraisals.is_empty() { return "" }
  unicode.format_table(appraisal_rows(appraisals), [:right, :left, :right, :right, :right, :right])
}

fn exclusion_rows(excluded: [Excluded]) -> List<List<Text>> {
  // Below the headings, each parcel has one row, in order.
  claim result.size == excluded.size + 1
  claim every i, parcel in excluded { starts_with_label(result[i + 1], parcel.label) }

  var rows = List<List<Text>>()
  rows.push(["line", "parcel", "reason"])
  for parcel in excluded {
    reasons = parcel.reasons.map(reason => reason.describe()).join("; ")
    rows.push(label_cells(parcel.label) + [reasons])
  }

  rows
}

fn exclusion_table(excluded: [Excluded]) -> Text {
  if excluded.is_empty() { return "" }
  unicode.format_table(exclusion_rows(excluded), [:right, :left, :left])
}

fn span_section(spans: [Span]) -> Text {
  if spans.is_empty() { return "" }

  var rows: List<List<Text>> = [["first", "last"]]
  for span in spans { rows.push(["{span.first}", "{span.last}"]) }
  "\nRows of several lines ({spans.size})\n{unicode.format_table(rows, [:right, :right])}"
}
