// The order in which a side's resting orders would trade.
part of opening_price

// An order as a caller is shown it, with the quantity that's left.
pub data Remainder { id: OrderId, order: Order }

// Whether this order would trade before another on its side.
fn Entry.ranks_ahead_of(self, other: Entry) -> Bool {
  if @order.kind == other.order.kind { return @turn < other.turn }
  :limit(price) = @order.kind else return true
  :limit(other_price) = other.order.kind else return false
  match @order.side {
    :buy => price > other_price
    :sell => price < other_price
  }
}

// Returns a side's resting orders in rank order: market orders, then the better limits, and the
// earlier turn among equals. It sorts them on each call, so changes keep no queues.
pub fn Book.ranked(self, side: Side) -> List<Remainder> {
  claim is_queue(self, side, result, 0)
  claim every resting in result { @order(resting.id) == resting.order }

  // The entries are sorted beside their slots, so that no comparison has to look one up.
  var ranked = List<(Id<Entry>, Entry)>()
  for at, entry in @entries.values {
    invariant every (slot, kept) in ranked {
      @entries.get(slot) == kept and kept.order.side == side and @entries.position_of(slot) < at
    }

    invariant every id: OrderId {
      if @order(id)?.side == side and @entries.position_of(id.slot) < at {
        any (slot, _) in ranked { slot == id.slot }
      }
    }

    invariant ranked.all_distinct(((slot, _)) => slot)

    if entry.order.side == side { ranked.push((@entries.id_at(at), entry)) }
  }

  spec unsorted = ranked
  prove is_strict_weak_order(ranked, ((_, a), (_, b)) => a.ranks_ahead_of(b))
  ranked.sort_with(((_, a), (_, b)) => a.ranks_ahead_of(b))
  proof permutation_has_same_items(ranked, unsorted)
  proof permutation_distinct(ranked, unsorted, ((slot, _)) => slot)
  ranked.map(((slot, entry)) => Remainder { id: entry.id(@tag, slot), order: entry.order })
}
