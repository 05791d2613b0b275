import ./orders { Price }

fn limit(side: Side, quantity: Int, price: Price) -> Order {
  Order { side, quantity, kind: :limit(price) }
}

test "a cancel takes away only its own order" {
  var book = Book.new()
  first = book.add(limit(:buy, 5, 10))
  second = book.add(limit(:buy, 3, 10))
  _ = book.add(limit(:sell, 2, 9))
  expect book.depth.quantity(:buy, :limit(10)) == 8
  book.cancel(first)
  expect book.depth.quantity(:buy, :limit(10)) == 3
  expect book.orders.get(second) == limit(:buy, 3, 10)
}

test "a second cancel is refused, even after a new order has taken the first one's place" {
  var book = Book.new()
  id = book.add(limit(:buy, 5, 10))
  book.cancel(id)
  newer = book.add(limit(:buy, 5, 10))
  expect book.cancel(id) fails :not_resting
  expect book.orders.has(newer) and book.depth.quantity(:buy, :limit(10)) == 5
}

test "an id that was never given out is refused" (number: u64) {
  var book = Book.new()
  id = book.add(limit(:buy, 5, 10))
  if number == id.number() { return }
  expect book.cancel(Id.from_number<Order>(number)) fails :not_resting
  expect book.orders.has(id) and book.depth.quantity(:buy, :limit(10)) == 5
}

test "an order that would overflow its side is refused until there's room" {
  var book = Book.new()
  huge = book.add(limit(:buy, Int.max_value(), 10))
  expect book.add(limit(:buy, 1, 11)) fails :too_much_quantity
  expect book.orders.size() == 1 and book.depth.levels.size == 1
  book.cancel(huge)
  _ = book.add(limit(:buy, 1, 11))
}
