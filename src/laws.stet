// Rules that span several calls. Each function makes those calls, and is only here to be proved.
import ./book { Book, OrderId }
import ./orders { Order }

pub type Step = add(Order) | cancel(OrderId)

// A second cancel is refused, however many orders have come and gone since the first.
pub fn cancel_is_final(edit book: Book, id: OrderId, later: [Step]) -> Bool {
  claim succeeds and result

  book.cancel(id) catch _ { return true }
  for step in later {
    invariant book.is_retired(id)

    match step {
      :add(order) => if (book.add(order) catch _ { continue }) == id { return false }
      :cancel(other) => book.cancel(other) catch _ { continue }
    }
  }

  book.cancel(id) catch refusal { return refusal == :not_resting }
  false
}
