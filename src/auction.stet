// Finds the best price to open at, without looking at every level.
//
// As the price rises, demand falls and supply rises. So the levels get better up to the best one,
// and worse after it, and the better of two neighbors shows which way the best one lies. The search
// goes down the tree of levels, and compares the two that meet in the middle of each branch.
// The reference is a candidate too, and only has to be compared with the best level.
import ./depth { Depth }
import ./level_tree { Branch, Level, Totals, Tree, willing, willing_at_the_ends }
import ./orders { Price, is_in_range }
import ./quotes { Quote, one_of_two_prices_wins }

// Whether the quote has the true demand and supply at its price.
pub spec fn is_exact(quote: Quote, depth: Depth) -> Bool {
  quote.demand == depth.willing(:buy, quote.price)
    and quote.supply == depth.willing(:sell, quote.price)
}

// The true quote at a price.
pub spec fn quote_at(depth: Depth, price: Price) -> Quote {
  Quote { price, demand: depth.willing(:buy, price), supply: depth.willing(:sell, price) }
}

// Whether the quote is at the reference or a level, and beats all the others of those prices.
pub spec fn is_best(quote: Quote, depth: Depth, reference: Price) -> Bool {
  if quote.price == reference {
    return beats_all(quote, depth.all_levels(), depth, reference)
  }

  is_best_of(quote, depth.all_levels(), depth, reference)
    and quote.beats(quote_at(depth, reference), reference)
}

spec fn is_best_of(quote: Quote, levels: [Level], depth: Depth, reference: Price) -> Bool {
  (any level in levels { level.price == quote.price })
    and beats_all(quote, levels, depth, reference)
}

spec fn beats_all(quote: Quote, levels: [Level], depth: Depth, reference: Price) -> Bool {
  every level in levels {
    level.price == quote.price or quote.beats(quote_at(depth, level.price), reference)
  }
}

// Returns the quote of the best level, or the one at the reference if that's better.
pub fn best_quote(depth: Depth, reference: Price) -> Quote {
  claim is_exact(result, depth)
  claim is_best(result, depth, reference)

  at_reference = find_quote(depth, reference)
  tree = depth.tree else return at_reference
  best_level = best_in(tree, depth.market, depth, reference)
  prove at_reference == quote_at(depth, reference)
    and best_level == quote_at(depth, best_level.price)
  if at_reference.beats(best_level, reference) {
    prove every level in tree.levels() {
      at_reference.beats(quote_at(depth, level.price), reference)
    } by {
      if level.price != best_level.price {
        beating_carries_over(depth, reference, best_level.price, level.price, reference)
      }
    }

    at_reference
  } else {
    best_level
  }
}

// Returns the quote at any price, by going down the tree once.
fn find_quote(depth: Depth, price: Price) -> Quote {
  claim result.price == price and is_exact(result, depth)

  limits = depth.tree?.willing_at(price) else Totals {}
  Quote { price, demand: depth.market.buy + limits.buy, supply: depth.market.sell + limits.sell }
}

// Whether each side of the tree still adds up to an Int with `outside`.
spec fn can_add_outside(tree: Tree, outside: Totals) -> Bool {
  outside.buy + tree.totals().buy <= Int.max_value()
    and outside.sell + tree.totals().sell <= Int.max_value()
}

// Whether `outside` is what the rest of the book would trade, at any price that the tree spans.
spec fn is_outside(outside: Totals, tree: Tree, depth: Depth) -> Bool {
  every price: Price {
    if tree.first().price <= price <= tree.last().price {
      is_outside_at(price, outside, tree, depth)
    }
  }
}

spec fn is_outside_at(price: Price, outside: Totals, tree: Tree, depth: Depth) -> Bool {
  depth.willing(:buy, price) == outside.buy + willing(tree.levels(), :buy, price)
    and depth.willing(:sell, price) == outside.sell + willing(tree.levels(), :sell, price)
}

// Returns the quote of the best level in a part of the tree. Only the claims use `depth`.
fn best_in(tree: Tree, outside: Totals, depth: Depth, reference: Price) -> Quote {
  proved require can_add_outside(tree, outside) and is_outside(outside, tree, depth)
  claim is_exact(result, depth)
  claim is_best_of(result, tree.levels(), depth, reference)

  proof willing_at_the_ends(tree, tree.first().price)
  :branch(branch) = tree else return lowest_quote(tree, outside)
  Branch { low, high, .. } = branch

  // The buyers in the high half would pay any price in the low one, and the other way round for
  // the sellers.
  outside_low = Totals { ..outside, buy: outside.buy + high.totals().buy }
  outside_high = Totals { ..outside, sell: outside.sell + low.totals().sell }
  proof halves_have_outsides(branch, outside, outside_low, outside_high, depth)
  proof willing_at_the_ends(low, low.last().price)
  proof willing_at_the_ends(high, high.first().price)

  below = highest_quote(low, outside_low)
  above = lowest_quote(high, outside_high)
  prove below == quote_at(depth, low.last().price) and above == quote_at(depth, high.first().price)
  if above.beats(below, reference) {
    best = best_in(high, outside_high, depth, reference)
    proof best_of_a_half(branch, true, best, depth, reference)
    best
  } else {
    best = best_in(low, outside_low, depth, reference)
    proof best_of_a_half(branch, false, best, depth, reference)
    best
  }
}

// The quotes at a tree's first and last levels.

fn lowest_quote(tree: Tree, outside: Totals) -> Quote {
  proved require can_add_outside(tree, outside)

  Quote {
    price: tree.first().price,
    demand: outside.buy + tree.totals().buy,
    supply: outside.sell + tree.first().totals.sell,
  }
}

fn highest_quote(tree: Tree, outside: Totals) -> Quote {
  proved require can_add_outside(tree, outside)

  Quote {
    price: tree.last().price,
    demand: outside.buy + tree.last().totals.buy,
    supply: outside.sell + tree.totals().sell,
  }
}

proof fn halves_have_outsides(
  branch: Branch,
  outside: Totals,
  for_low: Totals,
  for_high: Totals,
  depth: Depth,
) {
  require is_outside(outside, :branch(branch), depth)
  require for_low.buy == outside.buy + branch.high.totals().buy and for_low.sell == outside.sell
  require for_high.sell == outside.sell + branch.low.totals().sell and for_high.buy == outside.buy

  claim is_outside(for_low, branch.low, depth)
  claim is_outside(for_high, branch.high, depth)

  Branch { low, high, .. } = branch
  prove every price: Price {
    if low.first().price <= price <= low.last().price { is_outside_at(price, for_low, low, depth) }
  } by {
    willing_at_the_ends(high, price)
  }

  prove every price: Price {
    if high.first().price <= price <= high.last().price {
      is_outside_at(price, for_high, high, depth)
    }
  } by {
    willing_at_the_ends(low, price)
  }
}

// The best level of a branch is in the half that's better where the two meet.
proof fn best_of_a_half(
  branch: Branch,
  is_high: Bool,
  best: Quote,
  depth: Depth,
  reference: Price,
) {
  spec half = if is_high { branch.high } else { branch.low }
  spec other = if is_high { branch.low } else { branch.high }
  spec inner = if is_high { branch.high.first().price } else { branch.low.last().price }
  spec next = if is_high { branch.low.last().price } else { branch.high.first().price }

  require is_in_range(reference) and quote_at(depth, inner).beats(quote_at(depth, next), reference)
  require best == quote_at(depth, best.price) and is_best_of(best, half.levels(), depth, reference)

  claim is_best_of(best, branch.low.levels() + branch.high.levels(), depth, reference)

  prove best.price == inner or best.beats(quote_at(depth, inner), reference)
  prove every level in other.levels() { best.beats(quote_at(depth, level.price), reference) } by {
    beats_further_price(depth, inner, next, level.price, reference)
    if best.price != inner {
      beating_carries_over(depth, best.price, inner, level.price, reference)
    }
  }
}

proof fn demand_falls_and_supply_rises(depth: Depth, low: Price, high: Price) {
  require low <= high

  claim depth.willing(:buy, low) >= depth.willing(:buy, high)
  claim depth.willing(:sell, low) <= depth.willing(:sell, high)
}

// Once the prices start to get worse, in either direction, they stay worse.
proof fn beats_further_price(
  depth: Depth,
  from: Price,
  next: Price,
  further: Price,
  reference: Price,
) {
  require is_in_range(from)
    and is_in_range(next)
    and is_in_range(further)
    and is_in_range(reference)
  require from < next <= further or from > next >= further
  require quote_at(depth, from).beats(quote_at(depth, next), reference)

  claim quote_at(depth, from).beats(quote_at(depth, further), reference)

  demand_falls_and_supply_rises(depth, min(from, next), max(from, next))
  demand_falls_and_supply_rises(depth, min(next, further), max(next, further))
  quotes.beats_further_quote(
    quote_at(depth, from),
    quote_at(depth, next),
    quote_at(depth, further),
    reference,
  )
}

// A price that beats another also beats whatever that one does.
proof fn beating_carries_over(depth: Depth, a: Price, b: Price, c: Price, reference: Price) {
  require is_in_range(a) and is_in_range(b) and is_in_range(c) and is_in_range(reference)
  require quote_at(depth, a).beats(quote_at(depth, b), reference)
  require quote_at(depth, b).beats(quote_at(depth, c), reference)

  claim quote_at(depth, a).beats(quote_at(depth, c), reference)

  if a < b < c or a > b > c {
    beats_further_price(depth, a, b, c, reference)
  } else if b < c <= a or b > c >= a {
    beats_further_price(depth, b, c, a, reference)
  } else if not quote_at(depth, a).beats(quote_at(depth, c), reference) {
    beats_further_price(depth, c, a, b, reference)
  }
}

// A price between two levels matches no more than the level above it, which has the same demand.
// One above them all matches no more than the highest, which has the same supply.
pub proof fn some_level_matches_as_much(depth: Depth, price: Price) {
  require is_in_range(price)

  spec volume = quote_at(depth, price).volume()
  claim if depth.all_levels().is_empty() {
    every other: Price { quote_at(depth, other).volume() == volume }
  } else {
    any level in depth.all_levels() { quote_at(depth, level.price).volume() >= volume }
  }

  if not depth.all_levels().is_empty() {
    spec levels = depth.all_levels()
    level = levels[levels.find_where(level => level.price >= price) else levels.size - 1]
    demand_falls_and_supply_rises(depth, min(price, level.price), max(price, level.price))

    // No level lies between the two prices, so one side is just as willing at both.
    if level.price >= price {
      prove willing(levels, :buy, level.price) == willing(levels, :buy, price)
    } else {
      prove willing(levels, :sell, level.price) == willing(levels, :sell, price)
    }

    prove quote_at(depth, level.price).volume() >= volume
  }
}
