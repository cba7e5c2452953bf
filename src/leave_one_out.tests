import ./samples { agrees, market }

test "each estimate is what a fit without that parcel gives" (seed: u16) {
  penalty = each(0.0, 0.5, 40.0)
  sales = market(seed, each(8, 25))
  for index, estimate in estimates(sales, Method { penalty }) {
    var others = copy sales
    _ = others.remove(index)
    model = ridge.fit(Moments.of(others), penalty)
    expect agrees(estimate.prediction, model.predict(sales[index].features))
    expect agrees(
      estimate.standard_error else F64.nan(),
      model.standard_error(sales[index].features) else F64.nan(),
    )
  }
}

test "a wild price changes every prediction but its own" {
  sales = market(1, 10)
  wild = each(0..10)
  var repriced = copy sales
  repriced[wild].price = each(0.01, 1e15)
  before = estimates(sales, Method { penalty: 1 })
  for index, estimate in estimates(repriced, Method { penalty: 1 }) {
    expect (estimate == before[index]) == (index == wild)
  }
}

test "each of two parcels is predicted at the other's price" {
  sales = market(2, 2)
  expect estimates(sales, Method { penalty: 1 }) == [
    Estimate { prediction: sales[1].price, standard_error: none },
    Estimate { prediction: sales[0].price, standard_error: none },
  ]
}

test "with no penalty, the only parcel whose age differs can't be left out" {
  var sales = market(3, 10)
  for edit sale in sales { sale.features.age = 20 }
  sales[4].features.age = 21
  expect estimates(sales, Method { penalty: 0 }) fails Indispensable { index: 4, feature: :age }
  expect estimates(sales, Method { penalty: 1 }).size == 10
}
