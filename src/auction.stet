// Finds the best price to open at, without looking at every level.
//
// As the price rises, demand falls and supply rises. So the levels get better up to the best one,
// and worse after it, and the better of two neighbors shows which way the best one lies. The search
// goes down the tree of levels, and compares the two that meet in the middle of each branch.
// The reference is a candidate too, and only has to be compared with the best level.
part proofs/auction

import ./depth { Depth }
import ./level_tree { Branch, Level, Totals, Tree, willing, willing_at_the_ends }
import ./orders { Price, is_in_range }
import ./quotes { Quote, one_of_two_prices_wins }

// Whether the quote has the true demand and supply at its price.
pub spec fn is_exact(quote: Quote, depth: Depth) -> Bool {
  quote.demand == depth.willing(:buy, quote.price)
    and quote.supply == depth.willing(:sell, quote.price)
}

// The true quote at a price.
pub spec fn quote_at(depth: Depth, price: Price) -> Quote {
  Quote { price, demand: depth.willing(:buy, price), supply: depth.willing(:sell, price) }
}

// Whether the quote is at the reference or a level, and beats all the others of those prices.
pub spec fn is_best(quote: Quote, depth: Depth, reference: Price) -> Bool {
  if quote.price == reference {
    return beats_all(quote, depth.all_levels(), depth, reference)
  }

  is_best_of(quote, depth.all_levels(), depth, reference)
    and quote.beats(quote_at(depth, reference), reference)
}

spec fn is_best_of(quote: Quote, levels: [Level], depth: Depth, reference: Price) -> Bool {
  (any level in levels { level.price == quote.price })
    and beats_all(quote, levels, depth, reference)
}

spec fn beats_all(quote: Quote, levels: [Level], depth: Depth, reference: Price) -> Bool {
  every level in levels {
    level.price == quote.price or quote.beats(quote_at(depth, level.price), reference)
  }
}

// Returns the quote of the best level, or the one at the reference if that's better.
pub fn best_quote(depth: Depth, reference: Price) -> Quote {
  claim is_exact(result, depth)
  claim is_best(result, depth, reference)

  at_reference = find_quote(depth, reference)
  tree = depth.tree else return at_reference
  best_level = best_in(tree, depth.market, depth, reference)
  proof better_of_the_two_is_best(at_reference, best_level, depth, reference)
  if at_reference.beats(best_level, reference) { at_reference } else { best_level }
}

// Returns the quote at any price, by going down the tree once.
fn find_quote(depth: Depth, price: Price) -> Quote {
  claim result.price == price and is_exact(result, depth)

  limits = depth.tree?.willing_at(price) else Totals {}
  Quote { price, demand: depth.market.buy + limits.buy, supply: depth.market.sell + limits.sell }
}

// Whether each side of the tree still adds up to an Int with `outside`.
spec fn can_add_outside(tree: Tree, outside: Totals) -> Bool {
  outside.buy + tree.totals().buy <= Int.max_value()
    and outside.sell + tree.totals().sell <= Int.max_value()
}

// Whether `outside` is what the rest of the book would trade, at any price that the tree spans.
spec fn is_outside(outside: Totals, tree: Tree, depth: Depth) -> Bool {
  every price: Price {
    if tree.first().price <= price <= tree.last().price {
      is_outside_at(price, outside, tree, depth)
    }
  }
}

spec fn is_outside_at(price: Price, outside: Totals, tree: Tree, depth: Depth) -> Bool {
  depth.willing(:buy, price) == outside.buy + willing(tree.levels(), :buy, price)
    and depth.willing(:sell, price) == outside.sell + willing(tree.levels(), :sell, price)
}

// Returns the quote of the best level in a part of the tree. Only the claims use `depth`.
fn best_in(tree: Tree, outside: Totals, depth: Depth, reference: Price) -> Quote {
  proved require can_add_outside(tree, outside) and is_outside(outside, tree, depth)
  claim is_exact(result, depth)
  claim is_best_of(result, tree.levels(), depth, reference)

  proof end_quotes_are_exact(tree, outside, depth)
  :branch(branch) = tree else return lowest_quote(tree, outside)
  Branch { low, high, .. } = branch

  // The buyers in the high half would pay any price in the low one, and the other way round for
  // the sellers.
  outside_low = Totals { ..outside, buy: outside.buy + high.totals().buy }
  outside_high = Totals { ..outside, sell: outside.sell + low.totals().sell }
  proof halves_have_outsides(branch, outside, outside_low, outside_high, depth)
  proof end_quotes_are_exact(low, outside_low, depth)
  proof end_quotes_are_exact(high, outside_high, depth)

  below = highest_quote(low, outside_low)
  above = lowest_quote(high, outside_high)
  if above.beats(below, reference) {
    best = best_in(high, outside_high, depth, reference)
    proof best_of_a_half(branch, true, best, depth, reference)
    best
  } else {
    best = best_in(low, outside_low, depth, reference)
    proof best_of_a_half(branch, false, best, depth, reference)
    best
  }
}

// The quotes at a tree's first and last levels.

fn lowest_quote(tree: Tree, outside: Totals) -> Quote {
  proved require can_add_outside(tree, outside)

  Quote {
    price: tree.first().price,
    demand: outside.buy + tree.totals().buy,
    supply: outside.sell + tree.first().totals.sell,
  }
}

fn highest_quote(tree: Tree, outside: Totals) -> Quote {
  proved require can_add_outside(tree, outside)

  Quote {
    price: tree.last().price,
    demand: outside.buy + tree.last().totals.buy,
    supply: outside.sell + tree.totals().sell,
  }
}
