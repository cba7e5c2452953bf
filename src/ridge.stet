// Ridge regression. It minimizes the sum of squared errors plus the penalty times the sum of
// squared coefficients, with each feature scaled to a standard deviation of 1. The intercept isn't
// penalized.
import ./cholesky { Factor }
import ./features { Features, Matrix, feature_count }
import ./moments { Moments }

pub type Penalty = F64 where it >= 0 and it.is_finite(), "has to be zero or more"

// Errors below this share of the mean price are rounding. Without this floor, prices that fit the
// model exactly would be judged against a spread of zero, and rounding would pick the outliers.
const smallest_relative_spread = 1e-6

// Two sales with the same features leave one degree of freedom, which may round to less. This is
// the allowance for that, and it's scaled up as the equations get closer to having no solution.
const freedom_rounding = 1e-14

pub type Model {
  pub readonly coefficients: Features,  // in price for each of the feature's own units
  moments: Moments,
  penalty: Penalty,
  scale: Features,  // one over each standard deviation, or zero for a feature that never varies
  factor: Factor,   // of the features' correlations, with penalty / count added to the diagonal
}

// Fails if the sales and the penalty don't determine a feature's coefficient.
pub fn fit(moments: Moments, penalty: Penalty) -> Model {
  require moments.count >= 1

  covariances = moments.feature_products / moments.count
  scale = Features.of(feature => {
    variance = covariances.get(feature, feature)
    if variance > 0 { 1 / variance.sqrt() } else { 0.0 }
  })

  factor = Factor.of(Matrix.of((row, column) => {
    correlation = covariances.get(row, column) * scale.get(row) * scale.get(column)
    if row == column { correlation + penalty / moments.count } else { correlation }
  }))

  coefficients = factor.solve(moments.price_products * scale / moments.count) * scale
  Model { coefficients, moments, penalty, scale, factor }
}

pub fn Model.intercept(self) -> F64 { @predict(Features.zero()) }

pub fn Model.predict(self, features: Features) -> F64 {
  @moments.mean_price + @coefficients.dot(features - @moments.mean_features)
}

// How far the price of a parcel that wasn't in the fit typically is from its prediction. That's
// further for a parcel that's unlike the fitted ones. Returns none if there's too little to go on.
pub fn Model.standard_error(self, features: Features) -> F64? {
  scaled = (features - @moments.mean_features) * @scale
  leverage = (1 + scaled.dot(@factor.solve(scaled))) / @moments.count
  spread = try @spread()
  spread * (1 + leverage).sqrt()
}

// The standard deviation of the fitted sales' errors. Returns none if the model leaves less than
// one degree of freedom to measure it with.
fn Model.spread(self) -> F64? {
  inverse_trace = @factor.inverse_trace()
  shrinkage = @penalty / @moments.count * inverse_trace
  freedom = @moments.count - F64(1 + feature_count) + shrinkage
  if freedom < 1 - freedom_rounding * (1 + inverse_trace) { return none }

  weights = Features.of(feature => {
    if @scale.get(feature) > 0 { @coefficients.get(feature) / @scale.get(feature) } else { 0.0 }
  })

  squared_errors = @moments.price_squares
    - @coefficients.dot(@moments.price_products)
    - @penalty * weights.dot(weights)
  floor = smallest_relative_spread * @moments.mean_price
  max(squared_errors / freedom, floor * floor).sqrt()
}
