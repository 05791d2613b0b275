import ./orders { Order, Side }

type Tick = Int where 0 <= it <= 12
type Lots = Int where 1 <= it <= 3

// Adds up the demand and supply at a price from scratch.
fn quote_at(depth: Depth, price: Price) -> Quote {
  Quote {
    price,
    demand: depth.market.buy + depth.levels().filter(l => l.price >= price).sum(l => l.totals.buy),
    supply: depth.market.sell
      + depth.levels().filter(l => l.price <= price).sum(l => l.totals.sell),
  }
}

fn depth_of(placed: [(Side, Lots, Tick?)]) -> Depth {
  var depth = Depth.new()
  for (side, quantity, tick) in placed {
    depth.add(Order {
      side,
      quantity,
      kind: if tick is some(n) { :limit(Price(n)) } else { :market },
    })
  }

  depth
}

test "a quote is found at any price: on a level, between two or beyond them all" (
  placed: List<(Side, Lots, Tick?)>,
) {
  depth = depth_of(placed)
  for halves in -1..=25 {
    price = Price(halves).div(2, :down)
    expect find_quote(depth, price) == quote_at(depth, price)
  }
}

test "the search ends at the price that beats all the others, of the levels and the reference" (
  placed: List<(Side, Lots, Tick?)>,
  reference: Tick,
) {
  depth = depth_of(placed)
  var expected = quote_at(depth, Price(reference))
  for level in depth.levels() {
    quote = quote_at(depth, level.price)
    if quote.beats(expected, Price(reference)) { expected = quote }
  }

  expect best_quote(depth, Price(reference)) == expected
}
