// What the proofs need to know about which of two quotes is the better.
part of quotes

pub proof fn one_of_two_prices_wins(a: Quote, b: Quote, reference: Price) {
  require a.price != b.price and is_in_range(reference)

  claim a.beats(b, reference) != b.beats(a, reference)
}

// Whether two quotes could be of one book, with `low` at a price that's no higher.
pub spec fn are_in_order(low: Quote, high: Quote) -> Bool {
  low.price <= high.price and low.demand >= high.demand and low.supply <= high.supply
}

// Of three quotes in a row, if the first beats the second, it beats the third.
pub proof fn beats_further_quote(from: Quote, next: Quote, further: Quote, reference: Price) {
  require is_in_range(reference)
  require (are_in_order(from, next) and are_in_order(next, further))
    or (are_in_order(further, next) and are_in_order(next, from))
  require from.beats(next, reference) and from.price != next.price

  claim from.beats(further, reference)
}
