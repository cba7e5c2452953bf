// Fits the value model to a set of parcels, and appraises each one from the others.
import ./features { Feature, feature_count }
import ./leave_one_out { Estimate }
import ./moments { Moments, Sale, merged_forward }
import ./ridge { Model, Penalty }

// Where a parcel is in the sales file, and its id if the file has ids.
pub data Label { line: Size, id: Text? }

pub data Parcel {
  label: Label,
  group: Text? = none,  // none if the file isn't split into groups
  sale: Sale,
  judged: F64?,  // its assessed value if that's usable, or its price if none are being checked
}

pub data Appraisal { parcel: Parcel, estimate: Estimate }

pub data Valuation { model: Model, appraisals: List<Appraisal> }

pub type Refusal =
  | too_few_parcels(needed: Size)
  | undetermined(Feature)
  | undetermined_without(Label, Feature)
  | every_group_refused

// Positive if the parcel is valued at more than the other sales imply.
pub fn Appraisal.residual(self) -> F64? {
  judged = try @parcel.judged
  judged - @estimate.prediction
}

// The residual in standard errors, or none if there's no residual, or too few other sales.
pub fn Appraisal.standardized(self) -> F64? {
  residual = try @residual()
  standard_error = try @estimate.standard_error
  residual / standard_error
}

// One parcel is left out of each fit. With no penalty, the rest have to determine the intercept
// and every coefficient.
fn parcels_needed(penalty: Penalty) -> Size {
  if penalty == 0 { feature_count + 2 } else { 2 }
}

pub fn appraise(parcels: [Parcel], penalty: Penalty) -> Valuation {
  // A penalty of zero with fewer parcels than features is refused.
  claim if penalty == 0 and parcels.size < 4 { fails Refusal.too_few_parcels(_) }

  // The model is fitted to all of these parcels and no others, at this penalty.
  claim if succeeds {
    ridge.fit(merged_forward(parcels.map(parcel => parcel.sale)), penalty) returns model
      and identical(result.model, model)
  }

  // A set is refused only if it's too small, or if a fit's equations can't be solved.
  claim if fails {
    sales = parcels.map(parcel => parcel.sale)
    parcels.size < (if penalty == 0 { 6 } else { 2 })
      or ridge.fit(merged_forward(sales), penalty) fails _
      or leave_one_out.estimates(sales, penalty) fails _
  }

  // Each parcel is appraised once, and is given its own leave-one-out estimate.
  claim if succeeds {
    result.appraisals.size == parcels.size
      and leave_one_out.estimates(parcels.map(parcel => parcel.sale), penalty) returns estimates
      and every i in 0..parcels.size {
        identical(result.appraisals[i].parcel, parcels[i])
          and identical(result.appraisals[i].estimate, estimates[i])
      }
  }

  needed = parcels_needed(penalty)
  if parcels.size < needed { fail Refusal.too_few_parcels(needed) }

  sales = parcels.map(parcel => parcel.sale)
  model = ridge.fit(Moments.of(sales), penalty) catch singular {
    fail Refusal.undetermined(singular.feature)
  }

  estimates = leave_one_out.estimates(sales, penalty) catch indispensable {
    fail Refusal.undetermined_without(parcels[indispensable.index].label, indispensable.feature)
  }

  appraisals = List.filled_by(parcels.size, index => {
    Appraisal { parcel: parcels[index], estimate: estimates[index] }
  })

  Valuation { model, appraisals }
}
