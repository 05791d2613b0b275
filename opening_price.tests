import ./src/helpers { limit, market }

test "a cancel takes away only its own order" {
  var book = Book.new(10)
  first = book.add(limit(:buy, 5, 10))
  second = book.add(limit(:buy, 3, 10))
  _ = book.add(limit(:sell, 2, 9))
  expect book.depth.quantity(:buy, :limit(10)) == 8
  book.cancel(first)
  expect book.depth.quantity(:buy, :limit(10)) == 3
  expect book.order(second) == limit(:buy, 3, 10)
}

test "a second cancel is refused, even after a new order has taken the first one's place" {
  var book = Book.new(10)
  id = book.add(limit(:buy, 5, 10))
  book.cancel(id)
  newer = book.add(limit(:buy, 5, 10))
  expect book.cancel(id) fails :not_resting
  expect book.order(newer) is not none and book.depth.quantity(:buy, :limit(10)) == 5
}

test "no cancelled id comes back, though its place is taken a thousand times" {
  var book = Book.new(10), cancelled = List<OrderId>()
  for _ in 0..1000 {
    id = book.add(limit(:buy, 5, 10))
    expect not cancelled.has(id)
    if cancelled.first() is some(first) { expect book.cancel(first) fails :not_resting }
    book.cancel(id)
    cancelled.push(id)
  }

  _ = book.add(limit(:buy, 5, 10))
  for id in cancelled { expect book.cancel(id) fails :not_resting }
  expect book.depth.quantity(:buy, :limit(10)) == 5
}

test "an id that was never given out is refused" (tag: Int, serial: Int, nonce: Int, slot: u64) {
  var book = Book.new(10)
  id = book.add(limit(:buy, 5, 10))
  forged = OrderId {
    book_tag: each(tag, id.book_tag),
    serial: each(serial, id.serial),
    nonce: each(nonce, id.nonce),
    slot: each(Id.from_number<Entry>(slot), id.slot),
  }

  if forged == id { return }
  expect book.cancel(forged) fails :not_resting
  expect book.order(id) is not none and book.depth.quantity(:buy, :limit(10)) == 5
}

test "another book's id is refused, even if both books have had the same orders" {
  var first = Book.new(10), second = Book.new(10)
  foreign = first.add(limit(:buy, 5, 10))
  own = second.add(limit(:buy, 5, 10))
  expect second.cancel(foreign) fails :not_resting
  expect second.order(own) is not none and second.depth.quantity(:buy, :limit(10)) == 5
  first.cancel(foreign)
}

test "a copy of a book knows the ids from before it was made" {
  var book = Book.new(10)
  id = book.add(limit(:buy, 5, 10))
  var what_if = copy book
  what_if.cancel(id)
  expect what_if.order(id) is none and book.order(id) == limit(:buy, 5, 10)
}

test "after going back to a saved copy, an undone order's id can't cancel a newer order" {
  var book = Book.new(10)
  saved = copy book
  undone = book.add(limit(:buy, 5, 10))
  book = copy saved
  newer = book.add(limit(:sell, 700, 12))
  expect book.cancel(undone) fails :not_resting
  expect book.order(newer) == limit(:sell, 700, 12)
}

test "an order that would overflow its side is refused until there's room" {
  var book = Book.new(10)
  huge = book.add(limit(:buy, Int.max_value(), 10))
  expect book.add(limit(:buy, 1, 11)) fails :too_much_quantity
  expect book.entries.size() == 1 and book.depth.levels().size == 1
  book.cancel(huge)
  _ = book.add(limit(:buy, 1, 11))
}

fn published(orders: [Order], reference: Price) -> Quote? {
  var book = Book.new(reference)
  for order in orders { _ = book.add(order) }
  book.indicative()
}

test "there's no price until something would match" {
  expect published([], 10) is none
  expect published([market(:buy, 5), limit(:buy, 5, 10)], 10) is none
  expect published([limit(:buy, 5, 9), limit(:sell, 5, 11)], 10) is none
}

test "market orders alone match at the reference" {
  expect published([market(:buy, 5), market(:sell, 3)], 10)
    == Quote { price: 10, demand: 5, supply: 3 }
}

test "a far-off order sets the price only if it adds volume" {
  stray = limit(:buy, 1, 7)
  expect published([market(:buy, 5), market(:sell, 3), stray], 10)
    == Quote { price: 10, demand: 5, supply: 3 }
  expect published([market(:buy, 3), market(:sell, 5), stray], 10)
    == Quote { price: 7, demand: 4, supply: 5 }
}

test "the book can open at a reference between its levels, which doesn't become one" {
  reference: Price = each(98.00000001, 99, 100)
  var book = Book.new(reference)
  _ = book.add(limit(:buy, 10, 102))
  _ = book.add(limit(:sell, 10, 98))
  expect book.indicative() == Quote { price: reference, demand: 10, supply: 10 }
  expect book.depth.levels().map(level => level.price) == [98, 102]
}

test "with pressure from both sides, the price leaves no better order unfilled" {
  // All four prices match 5 and leave 2. But 9 would leave the buy at 10, and 12 the sell at 11.
  orders = [limit(:sell, 5, 9), limit(:buy, 2, 10), limit(:sell, 2, 11), limit(:buy, 5, 12)]
  expect published(orders, 1)?.price == 10
  expect published(orders, 99)?.price == 11
}

test "the largest quantities match" {
  most = Int.max_value()
  expect published([limit(:buy, most - 1, 11), market(:buy, 1), limit(:sell, most, 11)], 10)
    == Quote { price: 11, demand: most, supply: most }
}

test "market orders rank first, then better limits, then earlier arrivals, whatever their size" {
  (side, better, worse): (Side, Price, Price) = each(
    (:buy, 11, 10),
    (:sell, 10, 11),
    (:buy, 92233720368.54775807, -92233720368.54775808),
    (:sell, -92233720368.54775808, 92233720368.54775807),
  )

  orders = [
    limit(side, 9, worse),
    limit(side, 1, better),
    market(side, 1),
    limit(side, 9, better),
    market(side, 9),
    limit(side, 1, worse),
  ]

  var book = Book.new(10)
  added = orders.map(order => Remainder { id: book.add(order), order })
  expect book.ranked(side) == [2, 4, 1, 3, 0, 5].map(arrival => added[arrival])
  expect book.ranked(if side == :buy { :sell } else { :buy }).is_empty()
}

test "a cancel doesn't reorder the others, and the order that takes its place ranks last" {
  var book = Book.new(10)
  ids = List.filled_by(4, _ => book.add(limit(:buy, 5, 10)))
  book.cancel(ids[0])
  newest = book.add(limit(:buy, 5, 10))
  expect book.ranked(:buy).map(resting => resting.id) == [ids[1], ids[2], ids[3], newest]
}

test "an open fills one order, and the other rests under its id with what's left" {
  var book = Book.new(10)
  a = book.add(limit(:buy, 5, 10))
  b = book.add(limit(:sell, 8, 10))
  expect book.open() == Opening {
    quote: Quote { price: 10, demand: 5, supply: 8 },
    trades: [Trade { buyer: a, seller: b, quantity: 5 }],
    expired: [],
  }

  expect book.order(b) == limit(:sell, 3, 10) and book.order(a) is none
  expect book.depth.levels() == [Level { price: 10, totals: Totals { sell: 3 } }]
  expect book.indicative() is none
  expect book.cancel(a) fails :not_resting
  book.cancel(b)
  expect book.depth.levels().is_empty()
}

test "with no price nothing trades and the reference stays, but market orders expire" {
  side = each(Side.all)
  var book = Book.new(10)
  stays = book.add(limit(side, 5, 9))
  expires = book.add(market(side, 5))
  expect book.open() == Opening {
    quote: none,
    trades: [],
    expired: [Remainder { id: expires, order: market(side, 5) }],
  }

  expect book.reference == 10 and book.order(stays) == limit(side, 5, 9)
  expect book.cancel(expires) fails :not_resting
  expect book.open() == Opening { quote: none, trades: [], expired: [] }
}

test "a filled or expired id can't cancel the orders that take its place" {
  var book = Book.new(10)
  gone = [book.add(market(:buy, 5)), book.add(limit(:sell, 3, 10))]
  _ = book.open()
  newer = [book.add(market(:buy, 5)), book.add(limit(:sell, 3, 10))]
  for id in gone { expect not newer.has(id) }
  for id in gone { expect book.cancel(id) fails :not_resting }
  expect book.indicative() == Quote { price: 10, demand: 5, supply: 3 }
}

test "opening a copy leaves its original as it was" {
  var book = Book.new(100)
  id = book.add(limit(:buy, 10, 105))
  _ = book.add(limit(:sell, 4, 105))
  var what_if = copy book
  expect what_if.open().trades[0].buyer == id
  expect what_if.reference == 105 and what_if.order(id) == limit(:buy, 6, 105)
  expect book.reference == 100 and book.order(id) == limit(:buy, 10, 105)
}

test "an amended order keeps its id, which works in no other book" {
  var book = Book.new(10), other = Book.new(10)
  id = book.add(limit(:sell, 8, 10))
  own = other.add(limit(:sell, 8, 10))
  book.amend(id, 3)
  book.amend(id, 20)
  expect book.order(id) == limit(:sell, 20, 10)
  expect book.ranked(:sell) == [Remainder { id, order: limit(:sell, 20, 10) }]
  expect book.depth.levels() == [Level { price: 10, totals: Totals { sell: 20 } }]
  expect other.amend(id, 1) fails :not_resting
  expect other.order(own) == limit(:sell, 8, 10)
  book.cancel(id)
  expect book.depth.levels().is_empty()
}

test "an amend keeps an order's place, unless the order grows past what was left" {
  (quantities, ranks): (List<Int>, List<Int>) = each(
    ([4], [0, 1, 2]),
    ([5], [0, 1, 2]),
    ([6], [1, 0, 2]),
    ([4, 5], [1, 0, 2]),
    ([6, 5], [1, 0, 2]),
  )

  order = Order { side: each(Side.all), quantity: 5, kind: each(Kind.market, Kind.limit(10)) }
  var book = Book.new(10)
  var ids = List.filled_by(2, _ => book.add(order))
  for quantity in quantities { book.amend(ids[0], quantity) }
  ids.push(book.add(order))
  expect book.ranked(order.side).map(resting => resting.id) == ranks.map(arrival => ids[arrival])
}

test "an amend in a copy reorders that copy's queue, and not its original's" {
  var book = Book.new(10)
  a = book.add(limit(:buy, 5, 10))
  b = book.add(limit(:buy, 5, 10))
  var what_if = copy book
  what_if.amend(a, 6)
  seller = what_if.add(limit(:sell, 7, 10))
  expect what_if.open().trades
    == [Trade { buyer: b, seller, quantity: 5 }, Trade { buyer: a, seller, quantity: 2 }]
  expect what_if.left_of(a) == 4
  expect book.ranked(:buy) == [a, b].map(id => Remainder { id, order: limit(:buy, 5, 10) })
  expect book.indicative() is none
}

test "an amend needs room for the new quantity in place of the old, on its own side only" {
  most = Int.max_value()
  var book = Book.new(10)
  first = book.add(limit(:buy, 5, 10))
  second = book.add(limit(:buy, 1, 10))
  _ = book.add(limit(:sell, most, 10))
  before = book.ranked(:buy)
  expect book.amend(first, most) fails :too_much_quantity
  expect book.ranked(:buy) == before and book.indicative()?.demand == 6
  book.amend(first, most - 1)
  expect book.indicative() == Quote { price: 10, demand: most, supply: most }
  expect book.amend(second, 2) fails :too_much_quantity

  // A full side still takes an amend that adds nothing.
  book.amend(first, each(most - 1, 1))
}
