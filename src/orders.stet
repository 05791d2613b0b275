// What an order is.

pub type Price = Decimal(8)
pub type Quantity = Int where it >= 1
pub type Total = Int where it >= 0  // a sum of quantities, of which there may be none
pub type Side = buy | sell

// A market order trades at any price, and a limit order at its price or a better one.
pub type Kind = market | limit(Price)

pub data Order { side: Side, quantity: Quantity, kind: Kind }

// A lemma's numbers can be of any size, so one that needs a price that code could hold requires
// this. The prover may infer that here, and yet not in a project that adds the library.
pub spec fn is_in_range(price: Price) -> Bool { Int.min_value() <= price.units <= Int.max_value() }

// Whether an order of this side and kind is willing to trade at `price`.
pub spec fn accepts(side: Side, kind: Kind, price: Price) -> Bool {
  :limit(limit) = kind else return true
  match side {
    :buy => price <= limit
    :sell => price >= limit
  }
}
