// Fits the value model to a set of parcels, and appraises each one from the others.
import ./features { Feature, Features }
import ./leave_one_out { Estimate }
import ./method { Method }
import ./moments { Moments, Sale, merged_forward }
import ./ridge { Model }
import ./trim { Band, Ranking, band_of, is_kept, kept_of }

// Where a parcel is in the sales file, and its id if the file has ids.
pub data Label { line: Size, id: Text? }

// Only a sold parcel is fitted. An unsold one has a price if its sale was set aside.
pub type Standing = sold(price: F64) | unsold(price: F64?)

pub data Parcel {
  label: Label,
  group: Text? = none,  // none if the file isn't split into groups
  features: Features,
  standing: Standing,
  judged: F64?,  // its assessed value if that's usable, or its price if none are being checked
}

pub data Appraisal {
  parcel: Parcel,
  estimate: Estimate,
  wild_median: F64? = none,  // its group's median rate, if its sale is left out of the whole model
}

pub data Valuation { model: Model, appraisals: List<Appraisal> }

pub type Refusal =
  | too_few_parcels(needed: Size, wild: Size)
  | too_few_without(Label)
  | undetermined(Feature)
  | undetermined_without(Label, Feature)

pub fn Parcel.is_sold(self) -> Bool { @standing is :sold(_) }

pub fn Parcel.price(self) -> F64? {
  match @standing {
    :sold(price) => price
    :unsold(price) => price
  }
}

// What the parcel adds to a fit.
pub fn Parcel.sale(self) -> Sale? {
  if @standing is :sold(price) { Sale { features: @features, price } } else { none }
}

pub spec fn sales_of(parcels: [Parcel]) -> [Sale] { parcels.filter_map(parcel => parcel.sale()) }

// The sales that the whole model is fitted to.
pub spec fn modelled(parcels: [Parcel], method: Method) -> [Sale] {
  kept_of(sales_of(parcels), band_of(sales_of(parcels), method.trim))
}

// Whether the appraisal is marked as wild just if it's a sale that's trimmed from these parcels.
pub spec fn is_marked_by(appraisal: Appraisal, parcels: [Parcel], method: Method) -> Bool {
  opaque

  band = band_of(sales_of(parcels), method.trim)
  if appraisal.parcel.sale() is some(sale) and not is_kept(sale, band) {
    band is some(limits) and identical(appraisal.wild_median, some(limits.median()))
  } else {
    appraisal.wild_median is none
  }
}

pub spec fn is_among(appraisal: Appraisal, appraisals: [Appraisal]) -> Bool {
  any same in appraisals { identical(same, appraisal) }
}

pub fn Appraisal.is_wild(self) -> Bool { @wild_median is not none }

// Positive if the parcel is valued at more than the other sales imply.
pub fn Appraisal.residual(self) -> F64? {
  judged = try @parcel.judged
  judged - @estimate.prediction
}

// The residual in standard errors, or none if there's no residual, or too few other sales.
pub fn Appraisal.standardized(self) -> F64? {
  residual = try @residual()
  standard_error = try @estimate.standard_error
  residual / standard_error
}

fn median_if_wild(sale: Sale, band: Band?) -> F64? {
  if is_kept(sale, band) { none } else { band.map(it => it.median()) }
}

pub fn appraise(parcels: [Parcel], method: Method) -> Valuation {
  // A penalty of zero with fewer sales than features is refused.
  claim if method.penalty == 0 and parcels.count(it => it.is_sold()) < 4 {
    fails Refusal.too_few_parcels(_, _)
  }

  claim if sales_of(parcels).size < 2 { fails Refusal.too_few_parcels(_, _) }

  // The model is fitted to all of these parcels' sales that aren't wild and no others, at this
  // penalty.
  claim if succeeds {
    ridge.fit(merged_forward(modelled(parcels, method)), method.penalty) returns model
      and identical(result.model, model)
  }

  // The sales that it leaves out are the ones that are marked as wild, with their median.
  claim if succeeds {
    every appraisal in result.appraisals { is_marked_by(appraisal, parcels, method) }
  }

  // Wild sales don't count towards the sales that it needs.
  claim if modelled(parcels, method).size < (if method.penalty == 0 { 6 } else { 2 }) {
    fails Refusal.too_few_parcels(_, _)
  }

  // A set is refused only if it's too small, or if a fit's equations can't be solved.
  claim if fails {
    kept = modelled(parcels, method)
    kept.size < (if method.penalty == 0 { 6 } else { 2 })
      or ridge.fit(merged_forward(kept), method.penalty) fails _
      or leave_one_out.estimates(sales_of(parcels), method) fails _
  }

  // Each parcel is appraised once, in order.
  claim if succeeds { identical(result.appraisals.map(it => it.parcel), parcels) }
  claim if succeeds {
    every line: Int {
      result.appraisals.count(it => it.parcel.label.line == line)
        == parcels.count(it => it.label.line == line)
    }
  }

  claim if succeeds {
    result.appraisals.count(it => it.parcel.is_sold()) == parcels.count(it => it.is_sold())
  }

  // A sold parcel is given its own leave-one-out estimate, and an unsold one the whole model's.
  claim if succeeds {
    result.appraisals.size == parcels.size
      and leave_one_out.estimates(sales_of(parcels), method) returns _
      and leave_one_out.estimates(sales_of(parcels), method) returns estimates
      and every i, parcel in parcels {
        identical(result.appraisals[i].parcel, parcel)
          and if parcel.is_sold() {
            identical(
              some(result.appraisals[i].estimate),
              estimates.get(sales_of(parcels[..i]).size),
            )
          } else {
            identical(result.appraisals[i].estimate, Estimate.of(result.model, parcel.features))
          }
      }
  }

  sales = parcels.filter_map(parcel => parcel.sale())
  band = Ranking.of(sales, method.trim).band()
  moments = Moments.of(sales.filter(sale => is_kept(sale, band)))
  wild = sales.count(sale => not is_kept(sale, band))
  needed = method.fewest_sales() + 1  // One is left out of each fit.
  if sales.size - wild < needed { fail Refusal.too_few_parcels(needed, wild) }

  model = ridge.fit(moments, method.penalty) catch singular {
    fail Refusal.undetermined(singular.feature)
  }

  estimates = leave_one_out.estimates(sales, method) catch indispensable {
    sold = parcels.filter(parcel => parcel.is_sold())
    label = sold[indispensable.index].label
    match indispensable.lack {
      :too_few_kept => fail Refusal.too_few_without(label)
      :undetermined(feature) => fail Refusal.undetermined_without(label, feature)
    }
  }

  var appraisals = List<Appraisal>(), sales_done = 0
  appraisals.reserve(parcels.size)
  for index, parcel in parcels {
    invariant appraisals.size == index and sales_done == sales_of(parcels[..index]).size
    invariant every appraisal in appraisals { is_marked_by(appraisal, parcels, method) }

    if parcel.sale() is some(sale) {
      wild_median = median_if_wild(sale, band)
      appraisals.push(Appraisal { parcel, estimate: estimates[sales_done], wild_median })
      sales_done += 1
    } else {
      appraisals.push(Appraisal { parcel, estimate: Estimate.of(model, parcel.features) })
    }
  }

  Valuation { model, appraisals }
}
