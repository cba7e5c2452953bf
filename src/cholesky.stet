// Solves the model's equations, whose matrix is symmetric with a diagonal of about 1 or more.
import ./features { Feature, Features, Matrix, feature_count }

// A smaller pivot is too close to rounding error to give coefficients that can be trusted.
const smallest_pivot = 1e-10

// This feature's row is zero, or follows from the rows above it.
pub data Singular { feature: Feature }

// The lower triangle L for which L times its transpose is the matrix.
pub type Factor { lower: [[F64; feature_count]; feature_count] }

pub fn Factor.of(matrix: Matrix) -> Factor {
  var lower = [[0.0; feature_count]; feature_count]
  for row, feature in Feature.all {
    for column in 0..=row {
      var rest = matrix.get(feature, Feature.all[column])
      for earlier in 0..column { rest -= lower[row][earlier] * lower[column][earlier] }
      if column < row {
        lower[row][column] = rest / lower[column][column]
      } else if rest >= smallest_pivot {
        lower[row][row] = rest.sqrt()
      } else {
        fail Singular { feature }
      }
    }
  }

  Factor { lower }
}

// Returns the x for which the matrix times x is `target`.
pub fn Factor.solve(self, target: Features) -> Features {
  var x = [0.0; feature_count]
  for row, feature in Feature.all {
    var rest = target.get(feature)
    for column in 0..row { rest -= @lower[row][column] * x[column] }
    x[row] = rest / @lower[row][row]
  }

  for row in reverse 0..feature_count {
    var rest = x[row]
    for column in row + 1..feature_count { rest -= @lower[column][row] * x[column] }
    x[row] = rest / @lower[row][row]
  }

  Features.of(feature => x[Int(feature)])
}

// The sum of the diagonal of the matrix's inverse.
pub fn Factor.inverse_trace(self) -> F64 {
  var trace = 0.0
  for feature in Feature.all {
    unit = Features.of(other => if other == feature { 1.0 } else { 0.0 })
    trace += @solve(unit).get(feature)
  }

  trace
}
