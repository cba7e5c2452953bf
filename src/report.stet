// Writes a review as plain text.
import printf
import unicode
import ./features { Feature }
import ./review { Review }
import ./ridge { Model }
import ./screening { Excluded }
import ./valuation { Appraisal, Label }

pub fn write(review: Review) -> Text {
  sections: List<Text> = [
    summary(review),
    "Coefficients\n{coefficient_table(review.model)}",
    "Flagged ({review.flagged.size})\n{appraisal_table(review.flagged)}",
    "Fitted ({review.fitted.size})\n{appraisal_table(review.fitted)}",
    "Excluded ({review.excluded.size})\n{exclusion_table(review.excluded)}",
  ]
  sections.join("\n")
}

fn summary(review: Review) -> Text {
  var text = "Penalty: {review.settings.penalty}\nThreshold: {review.settings.threshold}\n"
  if review.settings.condition is some(condition) {
    text.add("Condition: {printf.replace_control_chars(condition.typed)}\n")
  }

  text.add("Parcels: {review.fitted.size} fitted, {review.excluded.size} excluded\n")

  // Without this, an empty flagged list would read as a clean bill of health.
  unscored = review.fitted.count(appraisal => appraisal.standardized() is none)
  if unscored > 0 {
    text.add("Warning: {unscored} of the fitted parcels can't be flagged, ")
    text.add("as there are too few sales to standardize their residuals\n")
  }

  text
}

fn coefficient_table(model: Model) -> Text {
  var rows: List<List<Text>> = [coefficient_row("intercept", model.intercept())]
  for feature in Feature.all {
    rows.push(coefficient_row(feature.name, model.coefficients.get(feature)))
  }

  unicode.format_table(rows, [:left, :right])
}

fn coefficient_row(name: Str, value: F64) -> List<Text> {
  [name, printf.format_double(value, 'g', 8)]
}

fn label_cells(label: Label) -> List<Text> { ["{label.line}", label.id else "-"] }

fn appraisal_table(appraisals: [Appraisal]) -> Text {
  if appraisals.is_empty() { return "" }

  var rows = List<List<Text>>()
  rows.push(["line", "parcel", "sale_price", "predicted", "residual", "standardized"])
  for appraisal in appraisals {
    rows.push(
      label_cells(appraisal.parcel.label) + [
        appraisal.parcel.sale.price.to_fixed(2),
        appraisal.estimate.prediction.to_fixed(2),
        appraisal.residual().to_fixed(2),
        appraisal.standardized().map(score => score.to_fixed(2)) else "-",
      ]
    )
  }

  unicode.format_table(rows, [:right, :left, :right, :right, :right, :right])
}

fn exclusion_table(excluded: [Excluded]) -> Text {
  if excluded.is_empty() { return "" }

  var rows = List<List<Text>>()
  rows.push(["line", "parcel", "reason"])
  for parcel in excluded {
    reasons = parcel.reasons.map(reason => reason.describe()).join("; ")
    rows.push(label_cells(parcel.label) + [reasons])
  }

  unicode.format_table(rows, [:right, :left, :left])
}
