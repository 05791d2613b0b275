// Finds the best price to open at, without looking at every level.
//
// As the price rises, demand falls and supply rises. So the levels get better up to the best one,
// and worse after it, and a level that beats both of its neighbors beats all the rest. A change
// seldom moves the best price far, so the search starts from the last one.
import cost
import ./depth { Depth, Level, most_steps }
import ./orders { Price }
import ./quotes { Quote }

// Whether the quote has the true demand and supply at its price.
pub spec fn is_exact(quote: Quote, depth: Depth) -> Bool {
  quote.demand == depth.willing(:buy, quote.price)
    and quote.supply == depth.willing(:sell, quote.price)
}

// The true quote at a price.
pub spec fn quote_at(depth: Depth, price: Price) -> Quote {
  Quote { price, demand: depth.willing(:buy, price), supply: depth.willing(:sell, price) }
}

// Whether the quote is at the level that beats all the others, or at the reference if there's none.
pub spec fn is_best(quote: Quote, depth: Depth, reference: Price) -> Bool {
  if depth.levels.is_empty() { return quote.price == reference }
  (any level in depth.levels { level.price == quote.price }) and every level in depth.levels {
    level.price == quote.price or quote.beats(quote_at(depth, level.price), reference)
  }
}

// Returns the quote of the best level, or the one at the reference if there are no levels. `start`
// may be at any price, but has to be up to date.
pub fn best_quote(depth: Depth, start: Quote, reference: Price) -> Quote {
  proved require is_exact(start, depth)
  claim is_exact(result, depth)
  claim is_best(result, depth, reference)
  claim cost.steps() <= most_steps

  levels = depth.levels
  if levels.is_empty() { return Quote { ..start, price: reference } }

  var at = min(depth.position(start.price), levels.size - 1)
  var best = moved_onto(start, levels[at])
  while at + 1 < levels.size {
    invariant 0 <= at < levels.size and best.price == levels[at].price and is_exact(best, depth)

    higher = step_up(best, levels[at], levels[at + 1])
    if not higher.beats(best, reference) { break }
    best = higher
    at += 1
  }

  while at > 0 {
    invariant 0 <= at < levels.size and best.price == levels[at].price and is_exact(best, depth)
    invariant at + 1 == levels.size or best.beats(quote_at(depth, levels[at + 1].price), reference)

    lower = step_down(best, levels[at], levels[at - 1])
    if not lower.beats(best, reference) { break }
    best = lower
    at -= 1
  }

  proof beats_neighbors_so_all(depth, at, reference)
  best
}

// These three are inline, since only their caller knows why their sums can't overflow.

// Moves a quote that's on `level`, or in a gap beside it, to that level's price.
inline fn moved_onto(quote: Quote, level: Level) -> Quote {
  Quote {
    price: level.price,
    demand: quote.demand + if level.price < quote.price { level.totals.buy } else { 0 },
    supply: quote.supply + if level.price > quote.price { level.totals.sell } else { 0 },
  }
}

inline fn step_up(quote: Quote, from: Level, to: Level) -> Quote {
  Quote {
    price: to.price,
    demand: quote.demand - from.totals.buy,
    supply: quote.supply + to.totals.sell,
  }
}

inline fn step_down(quote: Quote, from: Level, to: Level) -> Quote {
  Quote {
    price: to.price,
    demand: quote.demand + to.totals.buy,
    supply: quote.supply - from.totals.sell,
  }
}

proof fn demand_falls_and_supply_rises(depth: Depth, low: Price, high: Price) {
  require low <= high

  claim depth.willing(:buy, low) >= depth.willing(:buy, high)
  claim depth.willing(:sell, low) <= depth.willing(:sell, high)
}

// Once the prices start to get worse, in either direction, they stay worse.
proof fn stays_worse(depth: Depth, from: Price, next: Price, further: Price, reference: Price) {
  require from < next <= further or from > next >= further
  require quote_at(depth, from).beats(quote_at(depth, next), reference)

  claim quote_at(depth, from).beats(quote_at(depth, further), reference)

  demand_falls_and_supply_rises(depth, min(next, further), max(next, further))
}

spec fn level_beats(depth: Depth, at: Int, other: Int, reference: Price) -> Bool {
  require 0 <= at < depth.levels.size and 0 <= other < depth.levels.size

  quote_at(depth, depth.levels[at].price)
    .beats(quote_at(depth, depth.levels[other].price), reference)
}

proof fn beats_neighbors_so_all(depth: Depth, at: Int, reference: Price) {
  require 0 <= at < depth.levels.size
  require at == 0 or level_beats(depth, at, at - 1, reference)
  require at + 1 == depth.levels.size or level_beats(depth, at, at + 1, reference)

  claim is_best(quote_at(depth, depth.levels[at].price), depth, reference)

  levels = depth.levels
  prove every other in 0..levels.size {
    other == at or level_beats(depth, at, other, reference)
  } by {
    if other < at {
      stays_worse(depth, levels[at].price, levels[at - 1].price, levels[other].price, reference)
    }

    if other > at {
      stays_worse(depth, levels[at].price, levels[at + 1].price, levels[other].price, reference)
    }
  }
}

// A price between two levels matches no more than the level above it, which has the same demand.
// One above them all matches no more than the highest, which has the same supply.
pub proof fn some_level_matches_as_much(depth: Depth, price: Price) {
  spec volume = quote_at(depth, price).volume()
  claim if depth.levels.is_empty() {
    every other: Price { quote_at(depth, other).volume() == volume }
  } else {
    any level in depth.levels { quote_at(depth, level.price).volume() >= volume }
  }

  if not depth.levels.is_empty() {
    level = depth.levels[min(depth.position(price), depth.levels.size - 1)]
    prove quote_at(depth, level.price).demand >= quote_at(depth, price).demand
  }
}
