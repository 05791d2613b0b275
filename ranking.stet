// The order in which a side's resting orders would trade.
part of opening_price

// An order, with the quantity that's left of it.
pub data Remainder { id: OrderId, order: Order }

// Whether this order would trade before another on its side.
fn Remainder.ranks_ahead_of(self, other: Remainder) -> Bool {
  if @order.kind == other.order.kind { return @id.serial < other.id.serial }
  :limit(price) = @order.kind else return true
  :limit(other_price) = other.order.kind else return false
  match @order.side {
    :buy => price > other_price
    :sell => price < other_price
  }
}

// Returns a side's resting orders in rank order: market orders, then the better limits, and the
// earlier arrival among equals. It sorts them on each call, so adds and cancels keep no queues.
pub fn Book.ranked(self, side: Side) -> List<Remainder> {
  var ranked = List<Remainder>()
  for at, entry in @entries.values {
    if entry.order.side != side { continue }
    Entry { serial, nonce, order } = entry
    id = OrderId { book_tag: @tag, serial, nonce, slot: @entries.id_at(at) }
    ranked.push(Remainder { id, order })
  }

  ranked.sort_with((a, b) => a.ranks_ahead_of(b))
  ranked
}
