// What the proofs in opening.stet need to know as an open works down each side's queue.
part of opening_price

// Whether the book has at most lost some quantity, and is otherwise as it was.
spec fn only_shrinks(before: Book, after: Book) -> Bool {
  after.tag == before.tag
    and after.next_serial == before.next_serial
    and after.reference == before.reference
    and (every id: OrderId { has_same_terms(before, after, id) })
    and every side: Side {
      every price: Price {
        after.depth.willing(side, price) <= before.depth.willing(side, price)
      }
    }
}

// Whether each side has lost this quantity from its most willing orders.
spec fn is_taken_from_the_top(before: Book, after: Book, quantity: Int) -> Bool {
  every side: Side {
    every price: Price {
      after.depth.willing(side, price) == max(0, before.depth.willing(side, price) - quantity)
    }
  }
}

// If any order on a side would trade at a price, the first in its queue would.
proof fn first_is_most_willing(book: Book, side: Side, queue: [Remainder], at: Int, price: Price) {
  require is_queue(book, side, queue, at) and order_types.is_in_range(price)

  spec willing = book.depth.willing(side, price)
  claim if at < queue.size and may_trade(book, queue[at].id, side, price) {
    willing >= book.left_of(queue[at].id)
  } else {
    willing == 0
  }

  spec orders = book.orders()
  if orders.find_where(order => order.side == side and order_types.accepts(side, order.kind, price))
      is some(position) {
    id = book.entries.values[position].id(book.tag, book.entries.id_at(position))
    prove may_trade(book, id, side, price)
    prove at < queue.size and may_trade(book, queue[at].id, side, price)
    prove book.order(queue[at].id) == orders[book.entries.position_of(queue[at].id.slot)]
  } else {
    prove willing == 0
    if at < queue.size {
      prove book.order(queue[at].id) == orders[book.entries.position_of(queue[at].id.slot)]
    }
  }
}

// Whatever once ranked ahead of the first in a queue has gone.
proof fn first_has_none_ahead(before: Book, book: Book, side: Side, queue: [Remainder], at: Int) {
  require is_queue(book, side, queue, at) and at < queue.size
  require every id: OrderId { has_same_terms(before, book, id) }

  claim every id: OrderId {
    if is_ahead(before, id, queue[at].id) { book.order(id) is none }
  }
}

// A queue stays in order when only its first order is reduced.
proof fn queue_moves_up(before: Book, after: Book, side: Side, queue: [Remainder], at: Int) {
  require is_queue(before, side, queue, at) and at < queue.size
  require every id: OrderId { has_same_terms(before, after, id) }
  require every id: OrderId {
    if id != queue[at].id and before.order(id)?.side == side { after.order(id) == before.order(id) }
  }

  claim is_queue(after, side, queue, if after.left_of(queue[at].id) == 0 { at + 1 } else { at })
}
