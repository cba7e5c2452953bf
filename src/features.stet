// The four things that a parcel's value is modelled on.

pub const feature_count = 4

// Each case's name is also its column's name in a sales file.
pub type Feature = living_area | lot_size | age | rooms

// One number for each feature: a parcel's row, a model's coefficients, or a mean or scale of rows.
pub data Features { living_area: F64, lot_size: F64, age: F64, rooms: F64 }

pub Features is vector

pub fn Features.of(value: fn(Feature) -> F64) -> Features {
  Features {
    living_area: value(:living_area),
    lot_size: value(:lot_size),
    age: value(:age),
    rooms: value(:rooms),
  }
}

pub fn Features.zero() -> Features { Features.of(_ => 0.0) }

pub fn Features.get(self, feature: Feature) -> F64 {
  match feature {
    :living_area => @living_area
    :lot_size => @lot_size
    :age => @age
    :rooms => @rooms
  }
}

// Multiplies field by field. This is what `*` does between two rows.
pub fn Features.times(self, other: Features) -> Features {
  Features.of(feature => @get(feature) * other.get(feature))
}

pub fn Features.dot(self, other: Features) -> F64 {
  products = self * other
  products.living_area + products.lot_size + products.age + products.rooms
}

// A square matrix, with a row and a column for each feature.
pub data Matrix { rows: [Features; feature_count] }

pub Matrix is vector

pub fn Matrix.of(entry: fn(Feature, Feature) -> F64) -> Matrix {
  Matrix {
    rows: [
      Features.of(column => entry(:living_area, column)),
      Features.of(column => entry(:lot_size, column)),
      Features.of(column => entry(:age, column)),
      Features.of(column => entry(:rooms, column)),
    ],
  }
}

pub fn Matrix.get(self, row: Feature, column: Feature) -> F64 { @rows[Int(row)].get(column) }

// The matrix of the products of each pair of fields.
pub fn Features.outer_square(self) -> Matrix {
  Matrix.of((row, column) => @get(row) * @get(column))
}

test "rows are scaled and combined field by field" {
  row = Features { living_area: 1, lot_size: 2, age: 3, rooms: 4 }
  expect row * row - row * 2 == Features { living_area: -1, lot_size: 0, age: 3, rooms: 8 }
  expect row.dot(row) == 30
  expect row.outer_square().get(:lot_size, :rooms) == 8
}
