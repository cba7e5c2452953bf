// Predicts each parcel's price from a model of all the other parcels.
//
// The usual shortcut divides each residual of the full fit by 1 - leverage. That only takes the
// parcel's own price back out as far as rounding allows, so a wild price leaks into its prediction.
// Here each model is fitted to the sales before the parcel and the sales after it, and never sees
// that price. The time is still linear, because moments can be merged.
//
// A price could also leak through the median, by making another sale wild. So each model trims its
// sales by their own median. Leaving one out gives at most three medians, and each takes one pass.
import ./features { Feature, Features }
import ./method { Method }
import ./moments { Moments, Sale, merged_forward }
import ./ridge { Model }
import ./trim { Band, Ranking, band_is_the_others, band_of, is_kept, kept_of }

pub data Estimate { prediction: F64, standard_error: F64? }

// The estimate for a parcel that isn't among the model's sales.
pub fn Estimate.of(model: Model, features: Features) -> Estimate {
  Estimate { prediction: model.predict(features), standard_error: model.standard_error(features) }
}

// Why a parcel's other sales give no model.
pub type Lack = too_few_kept | undetermined(Feature)

// Without the sale at this index, the others give no model.
pub data Indispensable { index: Size, lack: Lack }

type Outcome = estimated(Estimate) | lacking(Lack)

fn estimate_from(others: Moments, features: Features, method: Method) -> Outcome {
  if others.count < F64(method.fewest_sales()) { return :lacking(:too_few_kept) }
  model = ridge.fit(others, method.penalty) catch singular {
    return :lacking(:undetermined(singular.feature))
  }

  :estimated(Estimate.of(model, features))
}

spec fn merged_backward(sales: [Sale]) -> Moments {
  first = sales.first() else return Moments.empty()
  Moments.of_sale(first).merged(merged_backward(sales[1..]))
}

// A parcel's outcome, from its own features and those of the other sales that the band keeps.
spec fn outcome_within(sales: [Sale], index: Int, band: Band?, method: Method) -> Outcome {
  require 0 <= index < sales.size

  before = merged_forward(kept_of(sales[..index], band))
  after = merged_backward(kept_of(sales[index + 1..], band))
  estimate_from(before.merged(after), sales[index].features, method)
}

// The band is around the other sales' median.
spec fn outcome_of(sales: [Sale], index: Int, method: Method) -> Outcome {
  require 0 <= index < sales.size

  outcome_within(sales, index, band_of(sales[..index] + sales[index + 1..], method.trim), method)
}

// Item i sums up the sales from i on that the band keeps, and the last item is of no sales.
fn tail_moments(sales: [Sale], band: Band?) -> List<Moments> {
  claim result.size == sales.size + 1
  claim every i in 0..=sales.size {
    identical(result[i], merged_backward(kept_of(sales[i..], band)))
  }

  var tails = List.filled(sales.size + 1, Moments.empty())
  for index in reverse 0..sales.size {
    tails[index] = if is_kept(sales[index], band) {
      Moments.of_sale(sales[index]).merged(tails[index + 1])
    } else {
      tails[index + 1]
    }
  }

  tails
}

// Fills in the outcome of each parcel whose other sales have this band.
fn fill_outcomes(
  sales: [Sale],
  ranking: Ranking,
  band: Band?,
  method: Method,
  edit outcomes: [Outcome?],
) {
  require outcomes.size == sales.size

  claim every i, sale in sales {
    if ranking.band_without(sale) == band {
      identical(outcomes[i], some(outcome_within(sales, i, band, method)))
    } else {
      identical(outcomes[i], (old outcomes)[i])
    }
  }

  tails = tail_moments(sales, band)
  var head = Moments.empty()
  for index, sale in sales {
    invariant identical(head, merged_forward(kept_of(sales[..index], band)))

    if ranking.band_without(sale) == band {
      outcomes[index] = estimate_from(head.merged(tails[index + 1]), sale.features, method)
    }

    if is_kept(sale, band) { head = head.merged(Moments.of_sale(sale)) }
  }
}

// Returns an estimate for each sale, in order.
pub fn estimates(sales: [Sale], method: Method) -> List<Estimate> {
  require sales.size >= 2

  claim if succeeds { result.size == sales.size }
  claim if succeeds {
    every i in 0..sales.size {
      outcome_of(sales, i, method) is :estimated(estimate) and identical(result[i], estimate)
    }
  }

  claim if fails {
    any i in 0..sales.size { outcome_of(sales, i, method) is :lacking(_) }
  }

  ranking = Ranking.of(sales, method.trim)
  prove every i, sale in sales {
    identical(ranking.band_without(sale), band_of(sales[..i] + sales[i + 1..], method.trim))
  } by {
    band_is_the_others(ranking, sales, method.trim, i)
  }

  var outcomes = List<Outcome?>.filled(sales.size, none), found = List<Estimate>()
  for index, sale in sales {
    invariant outcomes.size == sales.size and found.size == index
    invariant every i, outcome in outcomes {
      if outcome is some(known) { identical(known, outcome_of(sales, i, method)) }
    }

    invariant every i in 0..index {
      outcome_of(sales, i, method) is :estimated(estimate) and identical(found[i], estimate)
    }

    if outcomes[index] is none {
      fill_outcomes(sales, ranking, ranking.band_without(sale), method, edit outcomes)
    }

    match outcomes[index] else panic("a parcel has its own band") {
      :estimated(estimate) => found.push(estimate)
      :lacking(lack) => fail Indispensable { index, lack }
    }
  }

  found
}

// Whatever a parcel's own price is changed to, its estimate stays the same, bit for bit.
pub proof fn own_price_is_ignored(sales: [Sale], repriced: [Sale], index: Size, method: Method) {
  require sales.size >= 2, repriced.size == sales.size, index < sales.size
  require identical(repriced[index].features, sales[index].features)
  require every i in 0..sales.size { i == index or identical(repriced[i], sales[i]) }

  claim if estimates(sales, method) returns first and estimates(repriced, method) returns second {
    identical(first[index], second[index])
  }

  // The parcel's model is made only from the sales before it and after it, which haven't changed.
  prove identical(sales[..index], repriced[..index])
    and identical(sales[index + 1..], repriced[index + 1..])
}
