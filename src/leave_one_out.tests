import ./samples { agrees, at_rates, market }

fn check_against_refits(sales: [Sale], method: Method) {
  for index, estimate in estimates(sales, method) {
    var others = copy sales
    _ = others.remove(index)
    band = Ranking.of(others, method.trim).band()
    model = ridge.fit(Moments.of(others.filter(it => is_kept(it, band))), method.penalty)
    expect agrees(estimate.prediction, model.predict(sales[index].features))
    expect agrees(
      estimate.standard_error else F64.nan(),
      model.standard_error(sales[index].features) else F64.nan(),
    )
  }
}

test "each estimate is what a fit without that parcel gives" (seed: u16) {
  penalty = each(0.0, 0.5, 40.0)
  check_against_refits(market(seed, each(8, 25)), Method { penalty })
}

// The factor is small, so that many sales are wild by one median and not by another.
test "each model keeps the other sales that their own median allows" (seed: u16) {
  check_against_refits(market(seed, each(30, 31)), Method { penalty: each(0.0, 0.5), trim: 1.15 })
}

// With the first at 150 the median is 150, and 290 is kept. With it at 50, 290 is wild.
test "a price can't move its own prediction by making another sale wild" {
  sales = at_rates([each(0.001, 50.0, 150.0, 1e9), 100, 100, 160, 290])
  expect estimates(sales, Method { penalty: 1, trim: 2 })[0].prediction == 120_000
}

test "a parcel can't be left out if too many of the others are then wild" {
  expect estimates(at_rates([100, 100, 1]), Method { penalty: 1, trim: 1.5 }) fails Indispensable {
    index: 0,
    lack: :too_few_kept,
  }

  expect estimates(at_rates([100, 100, 1]), Method { penalty: 1, trim: 2 }).size == 3
}

test "a wild price changes every prediction but its own" {
  sales = market(1, 10)
  wild = each(0..10)
  var repriced = copy sales
  repriced[wild].price = each(0.01, 1e15)
  before = estimates(sales, Method { penalty: 1 })
  for index, estimate in estimates(repriced, Method { penalty: 1 }) {
    expect (estimate == before[index]) == (index == wild)
  }
}

test "each of two parcels is predicted at the other's price" {
  sales = market(2, 2)
  expect estimates(sales, Method { penalty: 1 }) == [
    Estimate { prediction: sales[1].price, standard_error: none },
    Estimate { prediction: sales[0].price, standard_error: none },
  ]
}

test "with no penalty, the only parcel whose age differs can't be left out" {
  var sales = market(3, 10)
  for edit sale in sales { sale.features.age = 20 }
  sales[4].features.age = 21
  expect estimates(sales, Method { penalty: 0 }) fails Indispensable {
    index: 4,
    lack: :undetermined(:age),
  }

  expect estimates(sales, Method { penalty: 1 }).size == 10
}
