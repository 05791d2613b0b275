// What the proofs in opening_price.stet need to know when one resting order changes or goes.
part of opening_price

// Whether the orders' totals changed as they would if this order's quantity changed by `change`.
spec fn order_sums_changed_by(before: [Order], after: [Order], order: Order, change: Int) -> Bool {
  (every side: Side {
    every kind: Kind {
      resting(after, side, kind) - resting(before, side, kind)
        == if side == order.side and kind == order.kind { change } else { 0 }
    }
  })
    and (every side: Side {
      side_total(after, side) - side_total(before, side)
        == if side == order.side { change } else { 0 }
    })
    and every price: Price {
      willing = if order_types.accepts(order.side, order.kind, price) { change } else { 0 }
      demand_at(after, price) - demand_at(before, price)
          == (if order.side == :buy { willing } else { 0 })
        and supply_at(after, price) - supply_at(before, price)
          == (if order.side == :sell { willing } else { 0 })
    }
}

proof fn removal_subtracts(orders: [Order], at: Int) {
  require 0 <= at < orders.size

  claim order_sums_changed_by(orders, orders.swap_removed(at), orders[at], -orders[at].quantity)
  claim is_one_more(orders, orders.swap_removed(at), orders[at])
}

proof fn resizing_adds(orders: [Order], at: Int, resized: Order) {
  require 0 <= at < orders.size
    and resized.side == orders[at].side
    and resized.kind == orders[at].kind

  spec after = orders.with_item_at(at, resized)
  claim order_sums_changed_by(orders, after, orders[at], resized.quantity - orders[at].quantity)
  claim is_replaced(orders, after, orders[at], resized)
}

spec fn leaves_other_slots(before: IdMap<Entry>, after: IdMap<Entry>, slot: Id<Entry>) -> Bool {
  every other: Id<Entry> {
    other == slot or identical(after.get(other), before.get(other))
  }
}
