// Made-up sales, for the tests of several modules.
import random
import ./features { Features }
import ./moments { Sale }
import ./valuation { Label, Parcel }

pub const true_intercept = 40_000.0
pub const true_coefficients = Features { living_area: 120, lot_size: 4, age: -900, rooms: 6000 }

pub fn sale(living_area: F64, lot_size: F64, age: F64, rooms: F64, price: F64) -> Sale {
  Sale { features: Features { living_area, lot_size, age, rooms }, price }
}

// A parcel with no id or group, which is judged by its price.
pub fn sold_parcel(line: Size, sold: Sale) -> Parcel {
  Parcel {
    label: Label { line, id: none },
    features: sold.features,
    standing: :sold(sold.price),
    judged: sold.price,
  }
}

// Sales that are alike but for their prices per unit of living area.
pub fn at_rates(rates: [F64]) -> List<Sale> { rates.map(it => sale(1000, 1, 1, 1, 1000 * it)) }

// Sales whose prices follow the true model, with normal errors whose standard deviation is `noise`.
pub fn market(seed: Int, count: Int, noise: F64 = 15_000) -> List<Sale> {
  var rng = random.new(seed), sales = List<Sale>()
  for _ in 0..count {
    living_area = 800 + 2400 * rng.float()
    features = Features {
      living_area,
      lot_size: 3000 + 9000 * rng.float(),
      age: 80 * rng.float(),
      rooms: living_area / 400 + 3 * rng.float(),
    }

    price = true_intercept + true_coefficients.dot(features) + noise * rng.normal()
    sales.push(Sale { features, price })
  }

  sales
}

// Whether two numbers agree to about eight digits.
pub fn agrees(a: F64, b: F64) -> Bool { a.is_near(b, 1e-8 * (1 + b.abs())) }
