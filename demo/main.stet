// Uses the library directly, as README.md shows.
import opening_price { Book, Order }

fn main() {
  var book = Book.new(reference: 10)
  bid = book.add(Order { side: :buy, quantity: 300, kind: :limit(10.10) })
  _ = book.add(Order { side: :sell, quantity: 200, kind: :market })
  if book.indicative() is some(quote) { Console.print("{quote.volume()} at {quote.price}") }
  for trade in book.open().trades { Console.print("traded {trade.quantity}") }
  for resting in book.ranked(:buy) { Console.print("{resting.order.quantity} left to buy") }
  book.cancel(bid)
}
