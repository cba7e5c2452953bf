import ./cholesky { Singular }
import ./features { Feature }
import ./moments { Sale }
import ./samples { agrees, market, sale, true_coefficients, true_intercept }

fn fitted(sales: [Sale], penalty: Penalty) -> Model { fit(Moments.of(sales), penalty) }

fn variance(values: [F64]) -> F64 {
  mean = values.sum() / F64(values.size)
  values.map(value => (value - mean) * (value - mean)).sum() / F64(values.size)
}

test "with no penalty, exact prices give back the true model" {
  model = fitted(market(1, 12, noise: 0), 0)
  expect agrees(model.intercept(), true_intercept)
  expect Feature.all.all(it => agrees(model.coefficients.get(it), true_coefficients.get(it)))
}

// The objective is convex, so it's least exactly where all of its slopes are zero.
test "the coefficients minimize the ridge objective" (seed: u16, extra_sales: u8) {
  penalty = each(0.0, 0.01, 1.0, 500.0)
  sales = market(seed, Int(extra_sales) + if penalty == 0 { 6 } else { 2 })
  model = fitted(sales, penalty)
  errors = sales.map(it => it.price - model.intercept() - model.coefficients.dot(it.features))

  expect errors.sum().is_near(0, 1e-4)
  for feature in Feature.all {
    values = sales.map(it => it.features.get(feature))
    var pull = 0.0
    for index, value in values { pull += value * errors[index] }
    push = penalty * model.coefficients.get(feature) * variance(values)
    expect pull.is_near(push, 1e-4 * values.sum() / F64(values.size))
  }
}

test "a feature's unit doesn't change a prediction" {
  in_feet = market(2, 20)
  in_acres = in_feet.map(it => {
    Sale { ..it, features: Features { ..it.features, lot_size: it.features.lot_size / 43_560 } }
  })

  expect agrees(
    fitted(in_feet, 5).predict(in_feet[0].features),
    fitted(in_acres, 5).predict(in_acres[0].features),
  )
}

test "the largest penalty predicts the mean price" {
  sales = market(3, 10)
  model = fitted(sales, F64.max_value())
  expect agrees(model.predict(sales[0].features), sales.map(it => it.price).sum() / 10)
  expect agrees(
    model.standard_error(sales[0].features) else F64.nan(),
    (variance(sales.map(it => it.price)) * 10 / 9 * 1.1).sqrt(),
  )
}

test "a feature that never varies needs a penalty, and then counts for nothing" {
  sales = market(4, 10).map(it => Sale { ..it, features: Features { ..it.features, age: 0.1 } })
  expect fitted(sales, 0) fails Singular { feature: :age }
  expect fitted(sales, 1).coefficients.age == 0
}

test "a feature that follows from another needs a penalty" {
  sales = market(5, 10).map(it => {
    Sale { ..it, features: Features { ..it.features, rooms: it.features.living_area / 300 + 1 } }
  })

  expect fitted(sales, 0) fails Singular { feature: :rooms }
  expect fitted(sales, 1).coefficients.rooms > 0
}

// Only living area varies, and it scales to -1, -1, 1, 1. So its weight is 40 / (4 + 4), the errors
// are -6, -4, 4, 6, and the freedom is 4 - 1 - 4 / 8. The new parcel scales to 2.
test "a fit that was worked out by hand" {
  model = fitted(
    [sale(10, 1, 1, 1, 89), sale(10, 1, 1, 1, 91), sale(30, 1, 1, 1, 109), sale(30, 1, 1, 1, 111)],
    4,
  )
  parcel = Features { living_area: 40, lot_size: 1, age: 1, rooms: 1 }
  expect agrees(model.predict(parcel), 110)
  expect agrees(model.standard_error(parcel) else F64.nan(), (104.0 / 2.5 * 1.75).sqrt())
}

test "a fit with no freedom left has no standard error" {
  expect fitted(market(6, 5), 0).standard_error(Features.zero()) is none
  expect fitted(market(6, 6), 0).standard_error(Features.zero()) is not none
}

// The prices' variance is 200, and the new parcel's leverage is 1 / 2.
test "two sales with the same features leave one degree of freedom, whatever the penalty" {
  model = fitted([sale(1, 1, 1, 1, 90), sale(1, 1, 1, 1, 110)], each(0.001, 0.1, 1.0, 3.0, 25.0))
  expect agrees(model.standard_error(Features.zero()) else F64.nan(), 300.0.sqrt())
}

test "three sales of two floor plans leave one degree of freedom at a tiny penalty" {
  sales = [sale(1200, 100, 7, 4, 90), sale(1730, 5300, 19, 7, 150), sale(1200, 100, 7, 4, 110)]
  expect fitted(sales, each(1e-9, 1e-8)).standard_error(sales[0].features) is not none
}

test "a floor plan that was sold twice leaves a degree of freedom, however small the penalty" (
  seed: u16,
) {
  plans = market(seed, each(2..=5))
  penalty = each(1e-9, 1e-8, 1e-7, 1e-5, 1e-3)
  repeat = Sale { ..plans[0], price: plans[0].price + 1000 }
  expect fitted(plans + [repeat], penalty).standard_error(repeat.features) is not none

  // Without a repeat, two plans never leave one. More than two may, if they're nearly dependent.
  expect fitted(plans[..2], penalty).standard_error(repeat.features) is none
  expect fitted(market(6, plans.size), penalty).standard_error(repeat.features) is none
}
