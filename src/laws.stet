// Rules that span several calls. Each function makes those calls, and is only here to be proved.

must be proved

import ../opening_price { Book, OrderId }
import ./orders { Order, Quantity }

pub type Step = add(Order) | cancel(OrderId) | amend(OrderId, Quantity) | open

// A second cancel is refused, however many orders have come and gone since the first.
pub fn cancel_is_final(edit book: Book, id: OrderId, later: [Step]) -> Bool {
  claim succeeds and result

  book.cancel(id) catch _ { return true }
  for step in later {
    invariant book.is_retired(id)

    match step {
      :add(order) => if (book.add(order) catch _ { continue }) == id { return false }
      :cancel(other) => book.cancel(other) catch _ { continue }
      :amend(other, quantity) => book.amend(other, quantity) catch _ { continue }
      :open => _ = book.open()
    }
  }

  book.cancel(id) catch refusal { return refusal == :not_resting }
  false
}

// An id that one book gave out can't take away another book's order. A copy has its original's tag,
// so this says nothing about those two, whose later ids differ by their nonces.
pub fn other_books_id_is_refused(edit issuer: Book, edit other: Book, order: Order) -> Bool {
  require issuer.tag != other.tag

  claim succeeds and result
  claim identical(other, old other)

  id = issuer.add(order) catch _ { return true }
  other.cancel(id) catch refusal { return refusal == :not_resting }
  false
}
