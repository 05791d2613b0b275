// The order book before the open. Orders rest in it until they're cancelled, and none of them
// trade.
import idmap { Id, IdMap }
import ./depth { Depth }
import ./orders { Kind, Order, Side }

// An id belongs to the book that gave it out, which never gives it out again.
pub type OrderId = Id<Order>

pub table Refusal   | message: Str {
  not_resting       | "the order is unknown, or is already cancelled"
  too_much_quantity | "that side's total quantity would be too large"
}

pub type Book { pub readonly orders: IdMap<Order>, pub readonly depth: Depth }
  // Each level's recorded quantity equals the sum of the resting orders at that level.
  claim every side: Side {
    every kind: Kind {
      @depth.recorded(side, kind) == resting(@orders.values, side, kind)
    }
  }

pub spec fn resting(orders: [Order], side: Side, kind: Kind) -> Int {
  orders.sum(order => if order.side == side and order.kind == kind { order.quantity } else { 0 })
}

pub fn Book.new() -> Book {
  claim result.orders.size() == 0

  Book { orders: IdMap.new(), depth: Depth.new() }
}

// Adds an order, and returns the id to cancel it by.
pub fn Book.add(edit self, order: Order) -> OrderId {
  claim fails == (old @depth.overall.on(order.side) + order.quantity > Int.max_value())
  claim if fails { identical(self, old self) }
  claim if succeeds {
    not (old @orders).has(result) and @orders.get(result) == order
  }

  claim if succeeds {
    every other: OrderId {
      other == result or @orders.get(other) == (old @orders).get(other)
    }
  }

  if not @depth.has_room_for(order) { fail Refusal.too_much_quantity }
  @depth.add(order)
  @orders.add(order)
}

pub fn Book.cancel(edit self, id: OrderId) {
  // Cancelling an unknown order, or one already cancelled, is refused and changes nothing.
  claim fails == not (old @orders).has(id)
  claim if fails { identical(self, old self) }
  claim not @orders.has(id)
  claim every other: OrderId {
    other == id or @orders.get(other) == (old @orders).get(other)
  }

  order = @orders.remove(id) else fail Refusal.not_resting
  @depth.remove(order)
}
