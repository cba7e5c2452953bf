import ./features { Feature }
import ./samples { agrees, market, sale }

fn mean(values: [F64]) -> F64 { values.sum() / F64(values.size) }

fn deviation_products(sales: [Sale], a: fn(Sale) -> F64, b: fn(Sale) -> F64) -> F64 {
  mean_a = mean(sales.map(a))
  mean_b = mean(sales.map(b))
  sales.map(sold => (a(sold) - mean_a) * (b(sold) - mean_b)).sum()
}

test "merging the two parts of a set gives the textbook sums, wherever it's split" {
  sales = market(1, 9)
  split = each(0..10)
  moments = Moments.of(sales[..split]).merged(Moments.of(sales[split..]))

  expect moments.count == 9
  expect agrees(moments.mean_price, mean(sales.map(it => it.price)))
  expect agrees(moments.price_squares, deviation_products(sales, it => it.price, it => it.price))
  for row in Feature.all {
    expect agrees(moments.mean_features.get(row), mean(sales.map(it => it.features.get(row))))
    expect agrees(
      moments.price_products.get(row),
      deviation_products(sales, it => it.features.get(row), it => it.price),
    )
    for column in Feature.all {
      expect agrees(
        moments.feature_products.get(row, column),
        deviation_products(sales, it => it.features.get(row), it => it.features.get(column)),
      )
    }
  }
}

test "a feature that never varies has a sum of squares of exactly zero" {
  sales = List.filled_by(7, index => sale(F64(index), 0.1, 3, 5, 100))
  expect Moments.of(sales).feature_products.get(:lot_size, :lot_size) == 0
}
