// Finds the wild sales, whose prices per unit of living area are far from the median.
import ./moments { Sale }

pub type Factor = F64 where it > 1 and it.is_finite(), "has to be a number above 1"

// A rate of 230 is 2.3 times 100, but that product rounds to less. A rate and its bound take ten
// roundings between them, and this is the allowance for those, as a share of the bound.
const rate_rounding = 2e-15

pub fn rate(sale: Sale) -> F64 { sale.price / sale.features.living_area }

// Rates are positive, so their bits are in the same order as they are. Unlike floats, which may be
// NaN, bits are always in some order, so the proofs needn't know where a sale came from.
type RateBits = u64

// The rates that one model's sales may have. The middle two are the same if their number is odd.
pub type Band { factor: Factor, lower_middle: RateBits, upper_middle: RateBits }

pub fn Band.median(self) -> F64 {
  (F64.from_bits(@lower_middle) + F64.from_bits(@upper_middle)) / 2
}

// With no band, every sale is kept.
pub fn is_kept(sale: Sale, band: Band?) -> Bool {
  limits = band else return true
  reach = limits.factor * (1 + rate_rounding)
  limits.median() / reach <= rate(sale) <= limits.median() * reach
}

pub spec fn kept_of(sales: [Sale], band: Band?) -> [Sale] { sales.filter(it => is_kept(it, band)) }

spec fn rates_of(sales: [Sale]) -> [RateBits] { sales.map(sale => rate(sale).bits()) }

// The band around these sales' own median.
pub spec fn band_of(sales: [Sale], factor: Factor?) -> Band? {
  if sales.size == 0 { return none }
  rates = rates_of(sales).sorted()
  Band {
    factor: try factor,
    lower_middle: rates[(sales.size - 1) / 2],
    upper_middle: rates[sales.size / 2],
  }
}

// Gives the band of a set of sales, or of that set without any one of them.
pub type Ranking { factor: Factor?, sorted_rates: List<RateBits> }

pub spec fn Ranking.is_of(self, sales: [Sale], factor: Factor?) -> Bool {
  identical(@factor, factor) and if factor is not none { @sorted_rates == rates_of(sales).sorted() }
}

pub fn Ranking.of(sales: [Sale], factor: Factor?) -> Ranking {
  claim result.is_of(sales, factor)
  claim identical(result.band(), band_of(sales, factor))

  if factor is none { return Ranking { factor, sorted_rates: [] } }
  var sorted_rates = sales.map(sale => rate(sale).bits())
  sorted_rates.sort()
  Ranking { factor, sorted_rates }
}

// Returns none if there's no factor, or no sale.
pub fn Ranking.band(self) -> Band? {
  @band_among(@sorted_rates.size, place => @sorted_rates[place])
}

// The sale has to be one of the set's. However many there are, this gives at most three bands.
pub fn Ranking.band_without(self, sale: Sale) -> Band? {
  // Taking a rate out moves each of those above it down by one place.
  @band_among(@sorted_rates.size - 1, place => {
    @sorted_rates[if @sorted_rates[place] < rate(sale).bits() { place } else { place + 1 }]
  })
}

fn Ranking.band_among(self, count: Int, rate_at: fn(Int) -> RateBits) -> Band? {
  factor = try @factor
  if count < 1 { return none }
  Band { factor, lower_middle: rate_at((count - 1) / 2), upper_middle: rate_at(count / 2) }
}

// The band without a sale is the one that the other sales would have alone.
pub proof fn band_is_the_others(ranking: Ranking, sales: [Sale], factor: Factor?, index: Int) {
  require ranking.is_of(sales, factor), 0 <= index < sales.size

  spec others = sales[..index] + sales[index + 1..]
  claim identical(ranking.band_without(sales[index]), band_of(others, factor))

  rates = rates_of(sales)
  prove rates_of(others) == rates.without(index)
  sorted_without(rates, index)
}

proof fn sorted_without(rates: [RateBits], index: Int) {
  require 0 <= index < rates.size

  spec all_sorted = rates.sorted()
  claim every place in 0..rates.size - 1 {
    rates.without(index).sorted()[place]
      == all_sorted[if all_sorted[place] < rates[index] { place } else { place + 1 }]
  }

  // Taking the rate out of the sorted list leaves the other rates, still in order.
  if all_sorted.find(rates[index]) is some(first) {
    rest = all_sorted.without(first)
    prove is_permutation(rest, rates.without(index))
    prove rest == rates.without(index).sorted()
  }
}
