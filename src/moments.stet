// Sums up a set of sales in the few numbers that a fit needs.
import ./features { Features, Matrix }

pub data Sale { features: Features, price: F64 }

// The products are summed over the sales, and are of deviations from the means. Raw sums of squares
// would lose digits, and wouldn't give exactly zero for a feature that never varies.
pub data Moments {
  count: F64,
  mean_features: Features,
  mean_price: F64,
  feature_products: Matrix,
  price_products: Features,  // each feature with the price
  price_squares: F64,
}

pub fn Moments.of_sale(sale: Sale) -> Moments {
  Moments {
    count: 1,
    mean_features: sale.features,
    mean_price: sale.price,
    feature_products: Features.zero().outer_square(),
    price_products: Features.zero(),
    price_squares: 0,
  }
}

pub fn Moments.empty() -> Moments {
  Moments { ..Moments.of_sale(Sale { features: Features.zero(), price: 0 }), count: 0 }
}

// The moments of two sets taken together, by the update of Chan, Golub and LeVeque.
pub fn Moments.merged(self, other: Moments) -> Moments {
  if @count == 0 { return other }
  if other.count == 0 { return self }

  count = @count + other.count
  share = other.count / count
  weight = @count * share
  feature_gap = other.mean_features - @mean_features
  price_gap = other.mean_price - @mean_price
  Moments {
    count,
    mean_features: @mean_features + feature_gap * share,
    mean_price: @mean_price + price_gap * share,
    feature_products: @feature_products
      + other.feature_products
      + feature_gap.outer_square() * weight,
    price_products: @price_products + other.price_products + feature_gap * (price_gap * weight),
    price_squares: @price_squares + other.price_squares + price_gap * price_gap * weight,
  }
}

// Floats round, so a spec has to merge the sales in the same order as the code does.
pub spec fn merged_forward(sales: [Sale]) -> Moments {
  last = sales.last() else return Moments.empty()
  merged_forward(sales[..sales.size - 1]).merged(Moments.of_sale(last))
}

pub fn Moments.of(sales: [Sale]) -> Moments {
  // Every sale is counted once.
  claim identical(result, merged_forward(sales))

  var moments = Moments.empty()
  for sale in sales { moments = moments.merged(Moments.of_sale(sale)) }
  moments
}
