// The order in which a side's resting orders would trade.
part of opening_price

// An order, with the quantity that's left of it.
pub data Remainder { id: OrderId, order: Order }

// A resting order, with all that decides its rank.
data Queued { id: OrderId, order: Order, turn: Int }

// Whether this order would trade before another on its side.
fn Queued.ranks_ahead_of(self, other: Queued) -> Bool {
  if @order.kind == other.order.kind { return @turn < other.turn }
  :limit(price) = @order.kind else return true
  :limit(other_price) = other.order.kind else return false
  match @order.side {
    :buy => price > other_price
    :sell => price < other_price
  }
}

// Returns a side's resting orders in rank order: market orders, then the better limits, and the
// earlier turn among equals. It sorts them on each call, so changes keep no queues.
pub fn Book.ranked(self, side: Side) -> List<Remainder> {
  claim is_queue(self, side, result, 0)
  claim every resting in result { @order(resting.id) == resting.order }

  var ranked = List<Queued>()
  for at, entry in @entries.values {
    invariant every resting in ranked {
      @order(resting.id) == resting.order
        and @turn_of(resting.id) == resting.turn
        and resting.order.side == side
        and @entries.position_of(resting.id.slot) < at
    }

    invariant every id: OrderId {
      if @order(id)?.side == side and @entries.position_of(id.slot) < at {
        any resting in ranked { resting.id == id }
      }
    }

    invariant ranked.all_distinct(resting => resting.id)

    if entry.order.side != side { continue }
    Entry { serial, nonce, turn, order } = entry
    id = OrderId { book_tag: @tag, serial, nonce, slot: @entries.id_at(at) }
    ranked.push(Queued { id, order, turn })
  }

  spec unsorted = ranked
  prove is_strict_weak_order(ranked, (a, b) => a.ranks_ahead_of(b))
  ranked.sort_with((a, b) => a.ranks_ahead_of(b))
  proof permutation_has_same_items(ranked, unsorted)
  proof permutation_distinct(ranked, unsorted, resting => resting.id)
  ranked.map(resting => Remainder { id: resting.id, order: resting.order })
}
