fn quote(price: Price, demand: Total, supply: Total) -> Quote { Quote { price, demand, supply } }

fn winner(a: Quote, b: Quote, reference: Price) -> Price {
  expect a.beats(b, reference) != b.beats(a, reference)
  if a.beats(b, reference) { a.price } else { b.price }
}

test "the smaller side matches, and the rest of the larger one is left over" {
  buyers = quote(10, 8, 5)
  expect buyers.volume() == 5 and buyers.imbalance() == 3 and buyers.pressure() == :buy
  sellers = quote(10, 2, 9)
  expect sellers.volume() == 2 and sellers.imbalance() == 7 and sellers.pressure() == :sell
  expect quote(10, 4, 4).pressure() is none
}

test "volume comes before imbalance" {
  expect winner(quote(10, 90, 6), quote(11, 5, 6), reference: 11) == 10
}

test "imbalance comes before the reference" {
  expect winner(quote(10, 9, 5), quote(11, 5, 6), reference: 10) == 11
}

test "buyers who are left over push the price up, and sellers push it down" {
  expect winner(quote(10, 9, 5), quote(11, 9, 5), reference: 10) == 11
  expect winner(quote(10, 5, 9), quote(11, 5, 9), reference: 11) == 10
}

test "the reference decides if there's no pressure, or it's from both sides" {
  left_over = each(0, 4)
  low = quote(10, 5 + left_over, 5)
  high = quote(11, 5, 5 + left_over)
  expect winner(low, high, reference: each(3, 10, 10.49)) == 10
  expect winner(low, high, reference: each(10.5, 11, 30)) == 11
}

test "the furthest prices can be compared" {
  lowest = Price.units(Int.min_value())
  highest = Price.units(Int.max_value())
  expect winner(quote(lowest, 1, 1), quote(highest, 1, 1), reference: lowest) == lowest
  expect winner(quote(lowest, 1, 1), quote(highest, 1, 1), reference: 0) == highest
}
