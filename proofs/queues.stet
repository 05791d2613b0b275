// What the proofs in opening.stet need to know as an open works down each side's queue.
part of opening_price

// Whether the book has at most lost some quantity, and is otherwise as it was.
spec fn only_shrinks(before: Book, after: Book) -> Bool {
  after.tag == before.tag
    and after.next_serial == before.next_serial
    and after.reference == before.reference
    and (every id: OrderId { has_same_terms(before, after, id) })
    and every side: Side {
      every price: Price {
        after.depth.willing(side, price) <= before.depth.willing(side, price)
      }
    }
}

// Whether each side has lost this quantity from its most willing orders.
spec fn is_taken_from_the_top(before: Book, after: Book, quantity: Int) -> Bool {
  every side: Side {
    every price: Price {
      after.depth.willing(side, price) == max(0, before.depth.willing(side, price) - quantity)
    }
  }
}

// Whether `after` is the book once the trade's two orders have traded all that they can.
spec fn is_one_trade(before: Book, after: Book, trade: Trade) -> Bool {
  Trade { buyer, seller, quantity } = trade
  quantity == min(before.left_of(buyer), before.left_of(seller))
    and only_shrinks(before, after)
    and (every id: OrderId {
      before.left_of(id) - after.left_of(id)
        == if id == buyer or id == seller { quantity } else { 0 }
    })
    and every price: Price {
      before.depth.willing(:buy, price) - after.depth.willing(:buy, price)
          == (if may_trade(before, buyer, :buy, price) { quantity } else { 0 })
        and before.depth.willing(:sell, price) - after.depth.willing(:sell, price)
          == (if may_trade(before, seller, :sell, price) { quantity } else { 0 })
    }
}

// Whether `after` is the book partway through an open, once it has made these trades by the rules.
spec fn has_traded(before: Book, after: Book, quote: Quote, trades: [Trade]) -> Bool {
  done = trades.sum(trade => trade.quantity)
  0 <= done <= quote.volume()
    and keeps_limits(before, trades, quote.price)
    and has_none_left_ahead(before, after, trades)
    and (every id: OrderId { before.left_of(id) == traded(trades, id) + after.left_of(id) })
    // No order's terms or turn have changed, so the ranks are still those from before the open.
    and only_shrinks(before, after)
    and is_taken_from_the_top(before, after, done)
}

// Whether all that ranked ahead of an order that has traded is gone.
spec fn has_none_left_ahead(before: Book, after: Book, trades: [Trade]) -> Bool {
  every trade in trades {
    every id: OrderId {
      if is_ahead(before, id, trade.buyer) or is_ahead(before, id, trade.seller) {
        after.order(id) is none
      }
    }
  }
}

// Whether the order rests on this side, and none ranks ahead of it.
spec fn is_first(book: Book, side: Side, id: OrderId) -> Bool {
  book.order(id)?.side == side and every other: OrderId { not is_ahead(book, other, id) }
}

// Any quantity that's willing to trade at a price belongs to some resting order.
proof fn some_order_is_willing(book: Book, side: Side, price: Price) {
  require order_types.is_in_range(price) and book.depth.willing(side, price) > 0

  claim any id: OrderId { may_trade(book, id, side, price) }

  spec orders = book.orders()
  if orders.find_where(order => order.side == side and order_types.accepts(side, order.kind, price))
      is some(position) {
    id = book.entries.values[position].id(book.tag, book.entries.id_at(position))
    prove may_trade(book, id, side, price)
  }
}

// An order that accepts a price is part of the demand or the supply there.
proof fn willing_order_is_counted(orders: [Order], at: Int, price: Price) {
  require 0 <= at < orders.size and order_types.accepts(orders[at].side, orders[at].kind, price)

  claim if orders[at].side == :buy { demand_at(orders, price) >= orders[at].quantity }
  claim if orders[at].side == :sell { supply_at(orders, price) >= orders[at].quantity }
}

// A queue doesn't run out while any of its side is willing to trade.
proof fn queue_has_a_first(book: Book, side: Side, queue: [Remainder], at: Int, price: Price) {
  require is_queue(book, side, queue, at)
  require order_types.is_in_range(price) and book.depth.willing(side, price) > 0

  claim at < queue.size and is_first(book, side, queue[at].id)

  some_order_is_willing(book, side, price)
}

// If any order on a side would trade at a price, the first would.
proof fn first_is_most_willing(book: Book, side: Side, id: OrderId, price: Price) {
  require is_first(book, side, id) and order_types.is_in_range(price)

  spec willing = book.depth.willing(side, price)
  claim if may_trade(book, id, side, price) { willing >= book.left_of(id) } else { willing == 0 }

  if may_trade(book, id, side, price) {
    spec at = book.entries.position_of(id.slot)

    // The order is one of those that the depth adds up.
    prove book.order(id) == book.orders()[at]

    // Without this step, the proof takes a long search.
    willing_order_is_counted(book.orders(), at, price)
  } else if willing > 0 {
    // Any order that would trade at this price would rank ahead of one that wouldn't.
    prove every other: OrderId {
      if may_trade(book, other, side, price) { is_ahead(book, other, id) }
    }

    some_order_is_willing(book, side, price)
  }
}

// Whatever once ranked ahead of the order that's now first has gone.
proof fn first_has_none_ahead(before: Book, book: Book, side: Side, first: OrderId) {
  require is_first(book, side, first)
  require every id: OrderId { has_same_terms(before, book, id) }

  claim every id: OrderId {
    if is_ahead(before, id, first) { book.order(id) is none }
  }
}

// An open that has kept the rules so far still does once the first buy and the first sell trade.
proof fn trading_the_firsts_keeps_the_rules(
  before: Book,
  start: Book,
  after: Book,
  quote: Quote,
  earlier: [Trade],
  trade: Trade,
) {
  require order_types.is_in_range(quote.price) and auction.is_exact(quote, before.depth)
  require has_traded(before, start, quote, earlier)
  require earlier.sum(made => made.quantity) < quote.volume()
  require is_first(start, :buy, trade.buyer) and is_first(start, :sell, trade.seller)
  require is_one_trade(start, after, trade)

  claim has_traded(before, after, quote, earlier + [trade])

  first_is_most_willing(start, :buy, trade.buyer, quote.price)
  first_is_most_willing(start, :sell, trade.seller, quote.price)
  first_has_none_ahead(before, start, :buy, trade.buyer)
  first_has_none_ahead(before, start, :sell, trade.seller)

  // Each side loses the quantity at every price where it had any, since its first order was
  // willing.
  prove every price: Price {
    after.depth.willing(:buy, price) == max(0, start.depth.willing(:buy, price) - trade.quantity)
      and after.depth.willing(:sell, price)
        == max(0, start.depth.willing(:sell, price) - trade.quantity)
  } by {
    first_is_most_willing(start, :buy, trade.buyer, price)
    first_is_most_willing(start, :sell, trade.seller, price)
  }
}
