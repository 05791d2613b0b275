// Why the search in auction.stet ends at the best price, though it passes most levels by.
part of auction

// The reference only has to be compared with the best level.
proof fn better_of_the_two_is_best(
  at_reference: Quote,
  best_level: Quote,
  depth: Depth,
  reference: Price,
) {
  require is_in_range(reference) and at_reference == quote_at(depth, reference)
  require best_level == quote_at(depth, best_level.price)
  require is_best_of(best_level, depth.all_levels(), depth, reference)

  spec is_reference = at_reference.beats(best_level, reference)
  claim is_best(if is_reference { at_reference } else { best_level }, depth, reference)

  if is_reference {
    prove every level in depth.all_levels() {
      at_reference.beats(quote_at(depth, level.price), reference)
    } by {
      if level.price != best_level.price {
        beating_carries_over(depth, reference, best_level.price, level.price, reference)
      }
    }
  }
}

proof fn end_quotes_are_exact(tree: Tree, outside: Totals, depth: Depth) {
  require can_add_outside(tree, outside) and is_outside(outside, tree, depth)

  claim lowest_quote(tree, outside) == quote_at(depth, tree.first().price)
  claim highest_quote(tree, outside) == quote_at(depth, tree.last().price)

  willing_at_the_ends(tree, tree.first().price)
  willing_at_the_ends(tree, tree.last().price)
}

proof fn halves_have_outsides(
  branch: Branch,
  outside: Totals,
  for_low: Totals,
  for_high: Totals,
  depth: Depth,
) {
  require is_outside(outside, :branch(branch), depth)
  require for_low.buy == outside.buy + branch.high.totals().buy and for_low.sell == outside.sell
  require for_high.sell == outside.sell + branch.low.totals().sell and for_high.buy == outside.buy

  claim is_outside(for_low, branch.low, depth)
  claim is_outside(for_high, branch.high, depth)

  Branch { low, high, .. } = branch
  prove every price: Price {
    if low.first().price <= price <= low.last().price { is_outside_at(price, for_low, low, depth) }
  } by {
    willing_at_the_ends(high, price)
  }

  prove every price: Price {
    if high.first().price <= price <= high.last().price {
      is_outside_at(price, for_high, high, depth)
    }
  } by {
    willing_at_the_ends(low, price)
  }
}

// The best level of a branch is in the half that's better where the two meet.
proof fn best_of_a_half(
  branch: Branch,
  is_high: Bool,
  best: Quote,
  depth: Depth,
  reference: Price,
) {
  spec half = if is_high { branch.high } else { branch.low }
  spec other = if is_high { branch.low } else { branch.high }
  spec inner = if is_high { branch.high.first().price } else { branch.low.last().price }
  spec next = if is_high { branch.low.last().price } else { branch.high.first().price }

  require is_in_range(reference) and quote_at(depth, inner).beats(quote_at(depth, next), reference)
  require best == quote_at(depth, best.price) and is_best_of(best, half.levels(), depth, reference)

  claim is_best_of(best, branch.low.levels() + branch.high.levels(), depth, reference)

  prove best.price == inner or best.beats(quote_at(depth, inner), reference)
  prove every level in other.levels() { best.beats(quote_at(depth, level.price), reference) } by {
    beats_further_price(depth, inner, next, level.price, reference)
    if best.price != inner {
      beating_carries_over(depth, best.price, inner, level.price, reference)
    }
  }
}

proof fn demand_falls_and_supply_rises(depth: Depth, low: Price, high: Price) {
  require low <= high

  claim depth.willing(:buy, low) >= depth.willing(:buy, high)
  claim depth.willing(:sell, low) <= depth.willing(:sell, high)
}

// Once the prices start to get worse, in either direction, they stay worse.
proof fn beats_further_price(
  depth: Depth,
  from: Price,
  next: Price,
  further: Price,
  reference: Price,
) {
  require is_in_range(from)
    and is_in_range(next)
    and is_in_range(further)
    and is_in_range(reference)
  require from < next <= further or from > next >= further
  require quote_at(depth, from).beats(quote_at(depth, next), reference)

  claim quote_at(depth, from).beats(quote_at(depth, further), reference)

  demand_falls_and_supply_rises(depth, min(from, next), max(from, next))
  demand_falls_and_supply_rises(depth, min(next, further), max(next, further))

  // So the three quotes are in a row.
  quotes.beats_further_quote(
    quote_at(depth, from),
    quote_at(depth, next),
    quote_at(depth, further),
    reference,
  )
}

// A price that beats another also beats whatever that one does.
proof fn beating_carries_over(depth: Depth, a: Price, b: Price, c: Price, reference: Price) {
  require is_in_range(a) and is_in_range(b) and is_in_range(c) and is_in_range(reference)
  require quote_at(depth, a).beats(quote_at(depth, b), reference)
  require quote_at(depth, b).beats(quote_at(depth, c), reference)

  claim quote_at(depth, a).beats(quote_at(depth, c), reference)

  if a < b < c or a > b > c {
    beats_further_price(depth, a, b, c, reference)
  } else if b < c <= a or b > c >= a {
    beats_further_price(depth, b, c, a, reference)
  } else if not quote_at(depth, a).beats(quote_at(depth, c), reference) {
    beats_further_price(depth, c, a, b, reference)
  }
}

// A price between two levels matches no more than the level above it, which has the same demand.
// One above them all matches no more than the highest, which has the same supply.
pub proof fn some_level_matches_as_much(depth: Depth, price: Price) {
  require is_in_range(price)

  spec volume = quote_at(depth, price).volume()
  claim if depth.all_levels().is_empty() {
    every other: Price { quote_at(depth, other).volume() == volume }
  } else {
    any level in depth.all_levels() { quote_at(depth, level.price).volume() >= volume }
  }

  if not depth.all_levels().is_empty() {
    spec levels = depth.all_levels()
    level = levels[levels.find_where(level => level.price >= price) else levels.size - 1]
    demand_falls_and_supply_rises(depth, min(price, level.price), max(price, level.price))

    // No level lies between the two prices, so one side is just as willing at both.
    if level.price >= price {
      prove willing(levels, :buy, level.price) == willing(levels, :buy, price)
    } else {
      prove willing(levels, :sell, level.price) == willing(levels, :sell, price)
    }

    prove quote_at(depth, level.price).volume() >= volume
  }
}
