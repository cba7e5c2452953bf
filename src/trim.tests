import ./samples { at_rates, sale }

fn median_of(sales: [Sale]) -> F64? { Ranking.of(sales, 2).band().map(band => band.median()) }

fn wild_rates(sales: [Sale], factor: Factor?) -> List<F64> {
  band = Ranking.of(sales, factor).band()
  sales.filter(it => not is_kept(it, band)).map(it => rate(it))
}

test "the median is the middle rate, or the mean of the middle two" {
  expect median_of(at_rates([300, 0.5, 20])) == 20.0
  expect median_of(at_rates([300, 0.5, 20, 10])) == 15.0
  expect median_of(at_rates([7])) == 7.0
  expect median_of([]) is none
}

test "the rates are in order across their whole range" {
  sales = [sale(1e-15, 1, 1, 1, 1e15), sale(1e15, 1, 1, 1, 1e-15), sale(2, 1, 1, 1, 3)]
  expect median_of(sales) == 1.5
  expect wild_rates(sales, 2).size == 2
  expect wild_rates(sales, F64.max_value()).is_empty()
}

test "a rate is wild beyond either bound, and only if there's a factor" {
  sales = at_rates([200, 99.999999, 100, 200, 400, 400.000001, 200])
  expect wild_rates(sales, 2).map(it => it.to_fixed(6)) == ["99.999999", "400.000001"]
  expect wild_rates(sales, none).is_empty()
}

test "a rate on a bound is kept, however it rounds" (area: u16, price: u16, hundredths: u8) {
  ratio = 101 + F64(hundredths)
  (living_area, middle_price) = (1 + F64(area), 1 + F64(price))
  sales = [
    sale(living_area, 1, 1, 1, middle_price),
    sale(living_area * 100, 1, 1, 1, middle_price * ratio),
    sale(living_area * ratio, 1, 1, 1, middle_price * 100),
  ]
  expect wild_rates(sales, ratio / 100).is_empty()
  expect wild_rates(at_rates([100, 100, 230]), 2.3).is_empty()
}

test "the band without a sale is the other sales' own, with ties or without" (draws: List<u8>) {
  kinds = each(3, 256)
  sales = at_rates(draws.map(it => F64(1 + Int(it) % kinds)))
  ranking = Ranking.of(sales, 2)
  var bands = List<Band?>()
  for index, left_out in sales {
    var others = copy sales
    _ = others.remove(index)
    expect ranking.band_without(left_out) == Ranking.of(others, 2).band()
    bands.push_unique(ranking.band_without(left_out))
  }

  expect bands.size <= 3
}
