import ./samples { agrees, at_rates, market, sold_parcel }

fn numbered(sales: [Sale]) -> List<Parcel> {
  List.filled_by(sales.size, index => sold_parcel(index + 2, sales[index]))
}

fn scores(sales: [Sale], penalty: ridge.Penalty) -> List<F64> {
  appraise(numbered(sales), Method { penalty }).appraisals
    .map(it => it.standardized() else F64.nan())
}

test "a penalty of zero needs six parcels" {
  method = Method { penalty: each(0.0, -0.0) }
  expect appraise(numbered(market(1, each(0..6))), method) fails :too_few_parcels(6, 0)
  expect appraise(numbered(market(1, 6)), method).appraisals.size == 6
}

test "any other penalty needs two" {
  method = Method { penalty: 1 }
  expect appraise(numbered(market(1, each(0, 1))), method) fails :too_few_parcels(2, 0)
  count = each(2..7)
  expect appraise(numbered(market(1, count)), method).appraisals.size == count
}

test "wild sales don't count towards those that a penalty needs" {
  var sales = market(1, 7)
  sales[2].price = 1
  method = Method { penalty: 0, trim: 3 }
  expect appraise(numbered(sales[..6]), method) fails :too_few_parcels(6, 1)
  expect appraise(numbered(sales), method).appraisals.size == 7
  expect appraise(numbered(at_rates([1, 100])), Method {
    penalty: 1,
    trim: 1.5,
  }) fails :too_few_parcels(2, 2)
}

test "the model is that of the sales that aren't marked as wild" (seed: u16) {
  var parcels = numbered(market(seed, 30))
  parcels[3].standing = :sold(1)
  parcels[4].standing = :unsold(1)
  valued = appraise(parcels, Method { penalty: 0.5, trim: each(1.15, 3.0) })
  expect valued.appraisals[3].is_wild() and not valued.appraisals[4].is_wild()

  tame = valued.appraisals.filter(it => not it.is_wild()).map(it => it.parcel)
  untrimmed = appraise(tame, Method { penalty: 0.5 })
  expect valued.model.coefficients == untrimmed.model.coefficients
  expect valued.appraisals[4] == untrimmed.appraisals.first_where(it => not it.parcel.is_sold())
}

test "a refusal names the feature, and the parcel that can't be left out" {
  var parcels = numbered(market(2, 10))
  for edit parcel in parcels { parcel.features.rooms = 5 }
  method = Method { penalty: 0 }
  expect appraise(parcels, method) fails :undetermined(:rooms)
  parcels[3].features.rooms = 6
  parcels[1].standing = each(parcels[1].standing, Standing.unsold(none))
  expect appraise(parcels, method) fails :undetermined_without(Label { line: 5, .. }, :rooms)
}

test "in an ordinary market, standardized residuals have a variance of about 1" {
  squares = scores(market(3, 4000), each(0.0, 1.0)).map(score => score * score)
  expect (squares.sum() / 4000).is_near(1, 0.02)
}

test "a wrong price stands out in a small set, on the right side" {
  var sales = market(4, 12)
  shift = each(-150_000.0, 150_000.0)
  sales[7].price += shift
  for index, score in scores(sales, 0.1) {
    expect if index == 7 { score * shift.sign() > 3 } else { score.abs() < 3 }
  }
}

test "rounding doesn't make outliers of prices that fit exactly" (seed: u16) {
  var sales = market(seed, 30, noise: 0)
  expect scores(sales, 0).all(score => score.abs() < 1e-3)
  for edit sale in sales { sale.price = 250_000.1 }
  expect scores(sales, each(0.0, 1.0)).all(score => score == 0)
}

test "an unsold parcel gets the estimate that it would have had if it had sold" (seed: u16) {
  method = Method { penalty: each(0.0, 0.5), trim: each(none, 1.15) }
  var parcels = numbered(market(seed, if method.trim is none { 9 } else { 30 }))
  index = each(0, 4, 8)
  if_sold = appraise(parcels, method).appraisals[index].estimate
  parcels[index].standing = :unsold(none)
  estimate = appraise(parcels, method).appraisals[index].estimate
  expect agrees(estimate.prediction, if_sold.prediction)
  expect agrees(estimate.standard_error else F64.nan(), if_sold.standard_error else F64.nan())
}

table Extreme | value: F64 {
  smallest    | 1e-15
  next_up     | 1.0000000000000003e-15
  one         | 1.0
  largest     | 1e15
}

// These are the ends of the range that a sales file may hold.
test "extreme numbers are refused or give finite answers" (rows: List<[Extreme; 5]>) {
  sales = rows.map(row => {
    samples.sale(row[0].value, row[1].value, row[2].value, row[3].value, row[4].value)
  })

  // Each parcel comes again as an unsold one, with another lot.
  unsold = numbered(sales).map(it => Parcel {
    ..it,
    standing: :unsold(none),
    features: Features { ..it.features, lot_size: 1e15 },
  })

  method = Method { penalty: each(0.0, 1e-300, 1e-8, 1.0, 1e300), trim: each(none, 2.0) }
  valuation = appraise(numbered(sales) + unsold, method) catch Refusal(_) { return }

  expect valuation.model.intercept().is_finite()
  for appraisal in valuation.appraisals {
    expect appraisal.residual() is some(residual) and residual.is_finite()
    if appraisal.standardized() is some(score) { expect score.is_finite() }
  }
}
