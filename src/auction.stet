// Finds the best price to open at, without looking at every level.
//
// As the price rises, demand falls and supply rises. So the levels get better up to the best one,
// and worse after it, and a level that beats both of its neighbors beats all the rest. A change
// seldom moves the best price far, so the search starts from the last one.
import ./depth { Depth, Level }
import ./orders { Price }
import ./quotes { Quote }

// Whether the quote has the true demand and supply at its price.
pub spec fn is_exact(quote: Quote, depth: Depth) -> Bool {
  quote.demand == depth.willing(:buy, quote.price)
    and quote.supply == depth.willing(:sell, quote.price)
}

// Returns the quote of the best level, or the one at the reference if there are no levels. `start`
// may be at any price, but has to be up to date.
pub fn best_quote(depth: Depth, start: Quote, reference: Price) -> Quote {
  proved require is_exact(start, depth)

  levels = depth.levels
  if levels.is_empty() { return Quote { ..start, price: reference } }

  var at = min(depth.position(start.price), levels.size - 1)
  var best = moved_onto(start, levels[at])
  while at + 1 < levels.size {
    higher = step_up(best, levels[at], levels[at + 1])
    if not higher.beats(best, reference) { break }
    best = higher
    at += 1
  }

  while at > 0 {
    lower = step_down(best, levels[at], levels[at - 1])
    if not lower.beats(best, reference) { break }
    best = lower
    at -= 1
  }

  best
}

// Moves a quote that's on `level`, or in a gap beside it, to that level's price.
fn moved_onto(quote: Quote, level: Level) -> Quote {
  Quote {
    price: level.price,
    demand: quote.demand + if level.price < quote.price { level.totals.buy } else { 0 },
    supply: quote.supply + if level.price > quote.price { level.totals.sell } else { 0 },
  }
}

fn step_up(quote: Quote, from: Level, to: Level) -> Quote {
  Quote {
    price: to.price,
    demand: quote.demand - from.totals.buy,
    supply: quote.supply + to.totals.sell,
  }
}

fn step_down(quote: Quote, from: Level, to: Level) -> Quote {
  Quote {
    price: to.price,
    demand: quote.demand + to.totals.buy,
    supply: quote.supply - from.totals.sell,
  }
}
