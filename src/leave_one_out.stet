// Predicts each parcel's price from a model of all the other parcels.
//
// The usual shortcut divides each residual of the full fit by 1 - leverage. That only takes the
// parcel's own price back out as far as rounding allows, so a wild price leaks into its prediction.
// Here each model is fitted to the sales before the parcel and the sales after it, and never sees
// that price. The time is still linear, because moments can be merged.
import ./features { Feature, Features }
import ./method { Method }
import ./moments { Moments, Sale, merged_forward }
import ./ridge { Model }

pub data Estimate { prediction: F64, standard_error: F64? }

// The estimate for a parcel that isn't among the model's sales.
pub fn Estimate.of(model: Model, features: Features) -> Estimate {
  Estimate { prediction: model.predict(features), standard_error: model.standard_error(features) }
}

// Without the sale at this index, the others don't determine this feature's coefficient.
pub data Indispensable { index: Size, feature: Feature }

type Outcome = estimated(Estimate) | undetermined(Feature)

fn estimate_from(others: Moments, features: Features, method: Method) -> Outcome {
  model = ridge.fit(others, method.penalty) catch singular {
    return :undetermined(singular.feature)
  }

  :estimated(Estimate.of(model, features))
}

spec fn merged_backward(sales: [Sale]) -> Moments {
  first = sales.first() else return Moments.empty()
  Moments.of_sale(first).merged(merged_backward(sales[1..]))
}

spec fn moments_without(sales: [Sale], index: Int) -> Moments {
  require 0 <= index < sales.size

  merged_forward(sales[..index]).merged(merged_backward(sales[index + 1..]))
}

// Item i sums up the sales from i on, and the last item is of no sales.
fn tail_moments(sales: [Sale]) -> List<Moments> {
  claim result.size == sales.size + 1
  claim every i in 0..=sales.size { identical(result[i], merged_backward(sales[i..])) }

  var tails = List.filled(sales.size + 1, Moments.empty())
  for index in reverse 0..sales.size {
    tails[index] = Moments.of_sale(sales[index]).merged(tails[index + 1])
  }

  tails
}

// Returns an estimate for each sale, in order.
pub fn estimates(sales: [Sale], method: Method) -> List<Estimate> {
  require sales.size >= 2

  claim if succeeds { result.size == sales.size }
  claim if succeeds {
    every i in 0..sales.size {
      estimate_from(moments_without(sales, i), sales[i].features, method) is :estimated(estimate)
        and identical(result[i], estimate)
    }
  }

  tails = tail_moments(sales)
  var head = Moments.empty(), found = List<Estimate>()
  for index, sale in sales {
    invariant identical(head, merged_forward(sales[..index])) and found.size == index

    match estimate_from(head.merged(tails[index + 1]), sale.features, method) {
      :estimated(estimate) => found.push(estimate)
      :undetermined(feature) => fail Indispensable { index, feature }
    }

    head = head.merged(Moments.of_sale(sale))
  }

  found
}

// Whatever a parcel's own price is changed to, its estimate stays the same, bit for bit.
pub proof fn own_price_is_ignored(sales: [Sale], repriced: [Sale], index: Size, method: Method) {
  require sales.size >= 2, repriced.size == sales.size, index < sales.size
  require identical(repriced[index].features, sales[index].features)
  require every i in 0..sales.size { i == index or identical(repriced[i], sales[i]) }

  claim if estimates(sales, method) returns first and estimates(repriced, method) returns second {
    identical(first[index], second[index])
  }

  // The parcel's model is made only from the sales before it and after it, which haven't changed.
  prove identical(sales[..index], repriced[..index])
    and identical(sales[index + 1..], repriced[index + 1..])
}
