// What would match at a price, and which of two prices is the better one to open at.
part proofs/quotes

import ./orders { Price, Side, Total, is_in_range }

pub data Quote {
  price: Price,
  demand: Total,  // the quantity that would buy at this price
  supply: Total,  // the quantity that would sell at it
}

// The quantity that would match.
pub fn Quote.volume(self) -> Total { min(@demand, @supply) }

// The quantity that's willing to trade at this price, but would be left over.
pub fn Quote.imbalance(self) -> Total { max(@demand, @supply) - @volume() }

// The side that's left over, if there is one.
pub fn Quote.pressure(self) -> Side? {
  if @demand > @supply { :buy } else if @supply > @demand { :sell } else { none }
}

// Whether this is a better price to open at than `other`. The first rule that tells them apart
// decides.
pub fn Quote.beats(self, other: Quote, reference: Price) -> Bool {
  if @volume() != other.volume() { return @volume() > other.volume() }
  if @imbalance() != other.imbalance() { return @imbalance() < other.imbalance() }

  match (@pressure(), other.pressure()) {
    (some(:buy), some(:buy)) => @price > other.price
    (some(:sell), some(:sell)) => @price < other.price
    else => is_nearer(@price, other.price, reference)
  }
}

// Of two prices that are equally near, the higher one counts as nearer.
fn is_nearer(price: Price, other: Price, reference: Price) -> Bool {
  (distance(price, reference), other) < (distance(other, reference), price)
}

// Two prices can be further apart than a Price can hold.
fn distance(a: Price, b: Price) -> i128 { i128(max(a, b).units) - i128(min(a, b).units) }
