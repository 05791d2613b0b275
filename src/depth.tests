import ./helpers { limit, market }

test "levels are kept in order of price, with both sides at each" {
  var depth = Depth.new()
  depth.add(limit(:buy, 5, 10.5))
  depth.add(limit(:sell, 7, 9))
  depth.add(limit(:sell, 2, 10.5))
  depth.add(limit(:buy, 1, 10.5))
  expect depth.levels() == [
    Level { price: 9, totals: Totals { sell: 7 } },
    Level { price: 10.5, totals: Totals { buy: 6, sell: 2 } },
  ]

  expect depth.quantity(:buy, :limit(10.5)) == 6
  expect depth.quantity(:buy, :limit(each(8, 9, 10, 11))) == 0
  expect depth.overall == Totals { buy: 6, sell: 9 }
}

test "a level goes when both of its sides are empty" {
  var depth = Depth.new()
  depth.add(limit(:buy, 5, 10))
  depth.add(limit(:sell, 2, 10))
  depth.remove(limit(:buy, 5, 10))
  expect depth.levels() == [Level { price: 10, totals: Totals { sell: 2 } }]
  depth.remove(limit(:sell, 2, 10))
  expect depth == Depth.new()
}

test "market orders make no level" {
  order = market(each(Side.all), 4)
  var depth = Depth.new()
  depth.add(order)
  expect depth.levels().is_empty() and depth.quantity(order.side, :market) == 4
  depth.remove(order)
  expect depth == Depth.new()
}

test "each side has room up to the largest Int" {
  var depth = Depth.new()
  depth.add(limit(:buy, Int.max_value() - 1, 10))
  expect depth.has_room_for(limit(:buy, 1, 11))
  expect not depth.has_room_for(limit(:buy, 2, 11))
  expect depth.has_room_for(limit(:sell, Int.max_value(), 11))
}

// The model's tests use few prices, so they only build shallow trees.
test "many levels stay in order and balanced, whatever order they come and go in" {
  count = 200
  opening = each(1, count - 1, 77)
  closing = each(1, count - 1, 131)
  var depth = Depth.new(), expected = Set<Int>()
  for i in 0..2 * count {
    if i < count {
      price = i * opening % count
      depth.add(limit(:buy, price + 1, Price(price)))
      expected.add(price)
    } else {
      price = i * closing % count
      depth.remove(limit(:buy, price + 1, Price(price)))
      _ = expected.swap_remove(price)
    }

    expect depth.levels() == expected.keys().sorted().map(price => {
      Level { price: Price(price), totals: Totals { buy: price + 1 } }
    })

    expect (depth.tree?.height() else 0) <= 10
  }
}
