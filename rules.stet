// What every book promises, stated from its resting orders alone.
part of opening_price

pub spec fn resting(orders: [Order], side: Side, kind: Kind) -> Int {
  orders.sum(order => if order.side == side and order.kind == kind { order.quantity } else { 0 })
}

pub spec fn side_total(orders: [Order], side: Side) -> Int {
  orders.sum(order => if order.side == side { order.quantity } else { 0 })
}

// Whether the order's side would still add up to an Int with it.
pub spec fn fits(orders: [Order], order: Order) -> Bool {
  side_total(orders, order.side) + order.quantity <= Int.max_value()
}

// Whether a resting order's side would still add up to an Int, if it had this quantity instead.
pub spec fn fits_in_place_of(orders: [Order], order: Order, quantity: Int) -> Bool {
  side_total(orders, order.side) - order.quantity + quantity <= Int.max_value()
}

// Whether `more` has the orders of `fewer`, and `order`, and no others.
pub spec fn is_one_more(more: [Order], fewer: [Order], order: Order) -> Bool {
  every counted: Order {
    more.count_of(counted) == fewer.count_of(counted) + Int(counted == order)
  }
}

// Whether `after` has the orders of `before`, but with `added` in place of `removed`.
pub spec fn is_replaced(before: [Order], after: [Order], removed: Order, added: Order) -> Bool {
  every counted: Order {
    after.count_of(counted)
      == before.count_of(counted) - Int(counted == removed) + Int(counted == added)
  }
}

pub spec fn demand_at(orders: [Order], price: Price) -> Int {
  orders.sum(order => {
    is_willing = order.kind is :market or (order.kind is :limit(most) and price <= most)
    if order.side == :buy and is_willing { order.quantity } else { 0 }
  })
}

pub spec fn supply_at(orders: [Order], price: Price) -> Int {
  orders.sum(order => {
    is_willing = order.kind is :market or (order.kind is :limit(least) and price >= least)
    if order.side == :sell and is_willing { order.quantity } else { 0 }
  })
}

pub spec fn volume_at(orders: [Order], price: Price) -> Int {
  min(demand_at(orders, price), supply_at(orders, price))
}

// This is positive if buyers would be left over, and negative if sellers would.
pub spec fn surplus_at(orders: [Order], price: Price) -> Int {
  demand_at(orders, price) - supply_at(orders, price)
}

pub spec fn is_in_book(orders: [Order], price: Price) -> Bool {
  any order in orders { order.kind == :limit(price) }
}

// Whether the book may open at this price.
pub spec fn is_candidate(book: Book, price: Price) -> Bool {
  price == book.reference or is_in_book(book.orders(), price)
}

// Whether both orders rest on one side, and the first ranks ahead of the other.
pub spec fn is_ahead(book: Book, id: OrderId, other_id: OrderId) -> Bool {
  order = book.order(id) else return false
  other = book.order(other_id) else return false
  order.side == other.side and match (order.kind, other.kind) {
    (:market, :limit(_)) => true
    (:limit(_), :market) => false
    (:limit(a), :limit(b)) if a != b => if order.side == :buy { a > b } else { a < b }
    else => book.turn_of(id) < book.turn_of(other_id)
  }
}

// Whether the queue, from one position on, has each of a side's orders once, and in rank order.
pub spec fn is_queue(book: Book, side: Side, queue: [Remainder], from: Int) -> Bool {
  0 <= from <= queue.size
    and (every i in from..queue.size { book.order(queue[i].id)?.side == side })
    and (every id: OrderId {
      if book.order(id)?.side == side {
        any i in from..queue.size { queue[i].id == id }
      }
    })
    and every i in from..queue.size {
      every j in i + 1..queue.size {
        queue[i].id != queue[j].id and not is_ahead(book, queue[j].id, queue[i].id)
      }
    }
}

// Whether an order that rests now also rested before, with the same side, limit and turn.
pub spec fn has_same_terms(before: Book, after: Book, id: OrderId) -> Bool {
  order = after.order(id) else return true
  before.order(id) is some(earlier)
    and earlier.side == order.side
    and earlier.kind == order.kind
    and before.turn_of(id) == after.turn_of(id)
}

// Whether every order but this one is as it was, and has the turn that it had.
pub spec fn leaves_the_others(before: Book, after: Book, id: OrderId) -> Bool {
  every other: OrderId {
    other == id
      or (after.order(other) == before.order(other) and has_same_terms(before, after, other))
  }
}

// Whether this order's turn comes after that of every other resting order.
pub spec fn has_last_turn(book: Book, id: OrderId) -> Bool {
  every other: OrderId {
    other == id or book.order(other) is none or book.turn_of(other) < book.turn_of(id)
  }
}

// Whether the order rests on this side, and the price is no worse than its limit.
pub spec fn may_trade(book: Book, id: OrderId, side: Side, price: Price) -> Bool {
  order = book.order(id) else return false
  order.side == side and match order.kind {
    :market => true
    :limit(limit) => if side == :buy { price <= limit } else { price >= limit }
  }
}

// How much of an order was bought or sold.
pub spec fn traded(trades: [Trade], id: OrderId) -> Int {
  trades.sum(trade => if trade.buyer == id or trade.seller == id { trade.quantity } else { 0 })
}

// How much of an order is among the remainders.
pub spec fn listed(remainders: [Remainder], id: OrderId) -> Int {
  remainders.sum(remainder => if remainder.id == id { remainder.order.quantity } else { 0 })
}

// Whether each trade has a buyer and a seller from the book, whose limits allow the price.
pub spec fn keeps_limits(book: Book, trades: [Trade], price: Price) -> Bool {
  every trade in trades {
    may_trade(book, trade.buyer, :buy, price) and may_trade(book, trade.seller, :sell, price)
  }
}

// Whether every order that ranks ahead of one that traded was filled in full.
pub spec fn keeps_priority(book: Book, trades: [Trade]) -> Bool {
  every trade in trades {
    every id: OrderId {
      if is_ahead(book, id, trade.buyer) or is_ahead(book, id, trade.seller) {
        traded(trades, id) == book.left_of(id)
      }
    }
  }
}

pub proof fn levels_are_the_resting_orders(book: Book, side: Side, price: Price) {
  require order_types.is_in_range(price)

  spec orders = book.orders()
  claim book.depth.market.on(side) == resting(orders, side, :market)
  claim every level in book.depth.all_levels() {
    level.totals.on(side) == resting(orders, side, :limit(level.price))
  }

  claim is_in_book(orders, price) == any level in book.depth.all_levels() { level.price == price }

  spec levels = book.depth.all_levels()
  prove every level in levels {
    level.totals.on(side) == resting(orders, side, :limit(level.price))
  } by {
    prove level_tree.recorded(levels, side, level.price)
      == book.depth.recorded(side, :limit(level.price))
  }

  prove is_in_book(orders, price)
    == (resting(orders, :buy, :limit(price)) > 0 or resting(orders, :sell, :limit(price)) > 0)
  level_tree.has_level_if_recorded(levels, price)
}

pub proof fn published_figures_are_current(book: Book) {
  spec orders = book.orders()
  claim if book.indicative() is some(quote) {
    surplus = surplus_at(orders, quote.price)
    quote.demand == demand_at(orders, quote.price)
      and quote.supply == supply_at(orders, quote.price)
      and quote.volume() == volume_at(orders, quote.price)
      and quote.volume() > 0
      and quote.imbalance() == surplus.abs()
      and (quote.pressure() == :buy) == (surplus > 0)
      and (quote.pressure() == :sell) == (surplus < 0)
  }
}

pub proof fn published_price_is_a_candidate(book: Book) {
  claim if book.indicative() is some(quote) { is_candidate(book, quote.price) }

  levels_are_the_resting_orders(book, :buy, book.best.price)
}

// The rules for choosing, each of which applies only if those above it end in a tie.
pub proof fn published_price_wins(book: Book, other: Price) {
  require order_types.is_in_range(other) and is_candidate(book, other)

  spec orders = book.orders()
  claim if book.indicative() is some(quote) {
    price = quote.price
    surplus = surplus_at(orders, price)
    other_surplus = surplus_at(orders, other)
    distance = (price.units - book.reference.units).abs()
    other_distance = (other.units - book.reference.units).abs()
    if volume_at(orders, price) != volume_at(orders, other) {
      volume_at(orders, price) > volume_at(orders, other)
    } else if surplus.abs() != other_surplus.abs() {
      surplus.abs() < other_surplus.abs()
    } else if surplus > 0 and other_surplus > 0 {
      price >= other
    } else if surplus < 0 and other_surplus < 0 {
      price <= other
    } else if distance != other_distance {
      distance < other_distance
    } else {
      price >= other
    }
  }

  levels_are_the_resting_orders(book, :buy, other)
}

// Nobody misses a trade because of the price that was picked, or because none was. This holds
// against every price, even one that's not in the book.
pub proof fn no_price_matches_more(book: Book, other: Price) {
  require order_types.is_in_range(other)

  claim volume_at(book.orders(), other) <= (book.indicative()?.volume() else 0)

  auction.some_level_matches_as_much(book.depth, other)
}

// No stray order takes the price away from the reference for nothing. Opening elsewhere matches
// more, or leaves less over, or follows the side that's left over at the reference.
pub proof fn leaves_the_reference_for_a_reason(book: Book) {
  spec orders = book.orders()
  spec surplus = surplus_at(orders, book.reference)
  claim if book.indicative() is some(quote) and quote.price != book.reference {
    quote.volume() > volume_at(orders, book.reference)
      or quote.imbalance() < surplus.abs()
      or (surplus > 0 and quote.price > book.reference)
      or (surplus < 0 and quote.price < book.reference)
  }
}

// An order whose limit is better than the published price would be filled in full, along with all
// that rank with it or ahead of it.
pub proof fn better_limits_are_filled(book: Book, order: Order) {
  require book.orders().has(order)

  spec orders = book.orders()
  claim if book.indicative() is some(quote) and order.kind is :limit(limit) {
    match order.side {
      :buy => if limit > quote.price { demand_at(orders, limit) <= quote.volume() }
      :sell => if limit < quote.price { supply_at(orders, limit) <= quote.volume() }
    }
  }

  if order.kind is :limit(limit) { published_price_wins(book, limit) }
}
