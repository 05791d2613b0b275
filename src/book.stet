// The order book before the open, and the price at which it would open if the auction ended now.
// Orders rest in it until they're cancelled, and none of them trade.
part rules

import idmap { Id, IdMap }
import ./auction
import ./depth { Depth }
import ./orders { Kind, Order, Price, Side }
import ./quotes { Quote }

// An id belongs to the book that gave it out, which never gives it out again.
pub type OrderId = Id<Order>

pub table Refusal   | message: Str {
  not_resting       | "the order is unknown, or is already cancelled"
  too_much_quantity | "that side's total quantity would be too large"
}

pub type Book {
  pub readonly reference: Price,
  pub readonly orders: IdMap<Order>,
  pub readonly depth: Depth,
  best: Quote,  // kept even while nothing would match, since the next search starts from it
}
  // Each level's recorded quantity equals the sum of the resting orders at that level.
  claim every side: Side {
    every kind: Kind {
      @depth.recorded(side, kind) == resting(@orders.values, side, kind)
    }
  }

  claim every price: Price {
    @depth.willing(:buy, price) == demand_at(@orders.values, price)
  }
  claim every price: Price {
    @depth.willing(:sell, price) == supply_at(@orders.values, price)
  }
  claim auction.is_exact(@best, @depth)
  claim auction.is_best(@best, @depth, @reference)

pub fn Book.new(reference: Price) -> Book {
  claim result.orders.size() == 0 and result.reference == reference

  best = Quote { price: reference, demand: 0, supply: 0 }
  Book { reference, orders: IdMap.new(), depth: Depth.new(), best }
}

// Returns the indicative opening price and what would match there, or none if nothing would match
// at any price.
pub fn Book.indicative(self) -> Quote? {
  if @best.volume() > 0 { @best } else { none }
}

// Adds an order, and returns the id to cancel it by.
pub fn Book.add(edit self, order: Order) -> OrderId {
  claim fails == (old @depth.overall.on(order.side) + order.quantity > Int.max_value())
  claim if fails { identical(self, old self) } else { @reference == old @reference }
  claim if succeeds {
    not (old @orders).has(result) and @orders.get(result) == order
  }

  claim if succeeds {
    every other: OrderId {
      other == result or @orders.get(other) == (old @orders).get(other)
    }
  }

  if not @depth.has_room_for(order) { fail Refusal.too_much_quantity }
  @depth.add(order)
  @best = auction.best_quote(@depth, @best.changed_by(order, order.quantity), @reference)
  @orders.add(order)
}

pub fn Book.cancel(edit self, id: OrderId) {
  // Cancelling an unknown order, or one already cancelled, is refused and changes nothing.
  claim fails == not (old @orders).has(id)
  claim if fails { identical(self, old self) } else { @reference == old @reference }
  claim not @orders.has(id)
  claim every other: OrderId {
    other == id or @orders.get(other) == (old @orders).get(other)
  }

  order = @orders.remove(id) else fail Refusal.not_resting

  // Without these steps, the proof that the levels still add up takes a long search.
  spec at = (old @orders).position_of(id)
  prove order == old @orders.values[at] and @orders.values == (old @orders.values).swap_removed(at)
  proof removal_subtracts(old @orders.values, at)

  @depth.remove(order)
  @best = auction.best_quote(@depth, @best.changed_by(order, -order.quantity), @reference)
}

proof fn removal_subtracts(orders: [Order], at: Int) {
  require 0 <= at < orders.size

  spec left = orders.swap_removed(at)
  claim every side: Side {
    every kind: Kind {
      resting(left, side, kind) == resting(orders, side, kind) - resting([orders[at]], side, kind)
    }
  }

  claim every price: Price {
    demand_at(left, price) == demand_at(orders, price) - demand_at([orders[at]], price)
      and supply_at(left, price) == supply_at(orders, price) - supply_at([orders[at]], price)
  }
}
