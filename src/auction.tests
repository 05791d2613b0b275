import ./helpers { SmallQuantity, limit, market }
import ./orders { Side }

// There are enough of these for a tree with several layers of branches.
type LevelPrice = Int where 0 <= it <= 12

// Adds up the demand and supply at a price from scratch.
fn summed_quote(depth: Depth, price: Price) -> Quote {
  Quote {
    price,
    demand: depth.market.buy + depth.levels().filter(l => l.price >= price).sum(l => l.totals.buy),
    supply: depth.market.sell
      + depth.levels().filter(l => l.price <= price).sum(l => l.totals.sell),
  }
}

fn depth_of(placed: [(Side, SmallQuantity, LevelPrice?)]) -> Depth {
  var depth = Depth.new()
  for (side, quantity, price) in placed {
    depth.add(match price {
      some(whole) => limit(side, quantity, Price(whole))
      none => market(side, quantity)
    })
  }

  depth
}

test "a quote is found at any price: on a level, between two or beyond them all" (
  placed: List<(Side, SmallQuantity, LevelPrice?)>,
) {
  depth = depth_of(placed)
  for halves in -1..=25 {
    price = Price(halves).div(2, :down)
    expect find_quote(depth, price) == summed_quote(depth, price)
  }
}

test "the search ends at the price that beats all the others, of the levels and the reference" (
  placed: List<(Side, SmallQuantity, LevelPrice?)>,
  reference: LevelPrice,
) {
  depth = depth_of(placed)
  var expected = summed_quote(depth, Price(reference))
  for level in depth.levels() {
    quote = summed_quote(depth, level.price)
    if quote.beats(expected, Price(reference)) { expected = quote }
  }

  expect best_quote(depth, Price(reference)) == expected
}
