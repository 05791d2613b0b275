// What would match at a price, and which of two prices is the better one to open at.
import ./orders { Price, Side, Total, is_in_range }

pub data Quote {
  price: Price,
  demand: Total,  // the quantity that would buy at this price
  supply: Total,  // the quantity that would sell at it
}

// The quantity that would match.
pub fn Quote.volume(self) -> Total { min(@demand, @supply) }

// The quantity that's willing to trade at this price, but would be left over.
pub fn Quote.imbalance(self) -> Total { max(@demand, @supply) - @volume() }

// The side that's left over, if there is one.
pub fn Quote.pressure(self) -> Side? {
  if @demand > @supply { :buy } else if @supply > @demand { :sell } else { none }
}

// Whether this is a better price to open at than `other`. The first rule that tells them apart
// decides.
pub fn Quote.beats(self, other: Quote, reference: Price) -> Bool {
  if @volume() != other.volume() { return @volume() > other.volume() }
  if @imbalance() != other.imbalance() { return @imbalance() < other.imbalance() }

  match (@pressure(), other.pressure()) {
    (some(:buy), some(:buy)) => @price > other.price
    (some(:sell), some(:sell)) => @price < other.price
    else => is_nearer(@price, other.price, reference)
  }
}

// Of two prices that are equally near, the higher one counts as nearer.
fn is_nearer(price: Price, other: Price, reference: Price) -> Bool {
  (distance(price, reference), other) < (distance(other, reference), price)
}

// Two prices can be further apart than a Price can hold.
fn distance(a: Price, b: Price) -> i128 { i128(max(a, b).units) - i128(min(a, b).units) }

pub proof fn one_of_two_prices_wins(a: Quote, b: Quote, reference: Price) {
  require a.price != b.price and is_in_range(reference)

  claim a.beats(b, reference) != b.beats(a, reference)
}

// Whether two quotes could be of one book, with `low` at a price that's no higher.
pub spec fn are_in_order(low: Quote, high: Quote) -> Bool {
  low.price <= high.price and low.demand >= high.demand and low.supply <= high.supply
}

// Of three quotes in a row, if the first beats the second, it beats the third.
pub proof fn beats_further_quote(from: Quote, next: Quote, further: Quote, reference: Price) {
  require is_in_range(reference)
  require (are_in_order(from, next) and are_in_order(next, further))
    or (are_in_order(further, next) and are_in_order(next, from))
  require from.beats(next, reference) and from.price != next.price

  claim from.beats(further, reference)
}
