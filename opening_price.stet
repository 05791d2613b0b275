// The order book before the open, and the price at which it would open if the auction ended now.
// Orders rest in it until they're cancelled, or until an open fills them or has them expire.
pub module

part opening, proofs/depths, proofs/queues, ranking, rules

must be proved
must only panic explicitly

import clock
import idmap { Id, IdMap }
import ./src/auction
import ./src/depth as depth_types
import ./src/level_tree
import ./src/orders as order_types
import ./src/quotes

pub type Order = order_types.Order
pub type Side = order_types.Side
pub type Quantity = order_types.Quantity
pub type Total = order_types.Total
pub type Kind = order_types.Kind
pub type Price = order_types.Price
pub type Quote = quotes.Quote
pub type Depth = depth_types.Depth
pub type Level = level_tree.Level
pub type Totals = level_tree.Totals

// An id belongs to the book that gave it out, which never gives it out again. It also works in a
// copy that's made of that book while the order rests.
pub data OrderId {
  book_tag: Int,
  serial: Int,      // counts the book's orders as they arrive, so it's never used twice
  nonce: Int,       // drawn at random, since a book and its copy count the same serials
  slot: Id<Entry>,  // finds the order quickly
}

// A resting order as the book keeps it. With its slot, it has all that the order's id is made of.
pub data Entry {
  serial: Int,
  nonce: Int,
  turn: Int,  // among orders on the same terms, the lowest turn ranks first
  order: Order,
}

fn Entry.id(self, book_tag: Int, slot: Id<Entry>) -> OrderId {
  OrderId { book_tag, serial: @serial, nonce: @nonce, slot }
}

pub table Refusal   | message: Str {
  not_resting       | "the order is unknown, or is already cancelled, filled or expired"
  too_much_quantity | "that side's total quantity would be too large"
}

pub type Book {
  pub readonly tag: Int,  // drawn at random, so that a book can tell its own ids from another's
  pub readonly reference: Price,
  pub readonly entries: IdMap<Entry>,
  pub readonly depth: Depth,
  best: Quote,  // published if anything would match there
  next_serial: Int,
  next_turn: Int,
}
  // Each level's recorded quantity equals the sum of the resting orders at that level.
  claim every side: Side {
    every kind: Kind {
      @depth.recorded(side, kind) == resting(@orders(), side, kind)
    }
  }

  claim every price: Price { @depth.willing(:buy, price) == demand_at(@orders(), price) }
  claim every price: Price { @depth.willing(:sell, price) == supply_at(@orders(), price) }
  claim every side: Side { @depth.overall.on(side) == side_total(@orders(), side) }
  claim auction.is_exact(@best, @depth)
  claim auction.is_best(@best, @depth, @reference)
  claim every id: OrderId { @order(id) is none or @is_used(id) }
  claim every id: OrderId { @order(id) is none or @turn_of(id) < @next_turn }

  claim every method { @tag == old @tag }

  // Nothing that's done to a book brings back the id of an order that has gone.
  claim every method {
    every id: OrderId {
      if (old self).is_retired(id) { @is_retired(id) }
    }
  }

// The resting orders.
pub spec fn Book.orders(self) -> [Order] { @entries.values.map(entry => entry.order) }

// How many orders the book has ever accepted.
pub spec fn Book.arrivals(self) -> Int { @next_serial }

// The turn of the order that rests under this id.
pub spec fn Book.turn_of(self, id: OrderId) -> Int { @entries.get(id.slot)?.turn else 0 }

// Whether `add` can't give out this id, because it's another book's or its serial has passed.
pub spec fn Book.is_used(self, id: OrderId) -> Bool {
  id.book_tag != @tag or id.serial < @next_serial
}

// Whether this id has no order, and never will.
pub spec fn Book.is_retired(self, id: OrderId) -> Bool { @is_used(id) and @order(id) is none }

pub fn Book.new(reference: Price) -> Book uses Random {
  claim result.orders().is_empty() and result.reference == reference and result.arrivals() == 0

  best = Quote { price: reference, demand: 0, supply: 0 }
  tag = clock.random_id(Int.max_value())
  Book {
    tag,
    reference,
    entries: IdMap.new(),
    depth: Depth.new(),
    best,
    next_serial: 0,
    next_turn: 0,
  }
}

// Returns what's left of the order that has this id, or none if it's unknown or has gone.
pub fn Book.order(self, id: OrderId) -> Order? {
  if id.book_tag != @tag { return none }
  entry = try @entries.get(id.slot)
  if entry.serial == id.serial and entry.nonce == id.nonce { entry.order } else { none }
}

// Returns the quantity that still rests under this id.
pub fn Book.left_of(self, id: OrderId) -> Total { @order(id)?.quantity else 0 }

// Returns the indicative opening price and what would match there, or none if nothing would match
// at any price.
pub fn Book.indicative(self) -> Quote? {
  if @best.volume() > 0 { @best } else { none }
}

// Adds an order, and returns the id to cancel it by.
pub fn Book.add(edit self, order: Order) -> OrderId fails Refusal uses Random {
  claim fails == not fits((old self).orders(), order)
  claim if fails { fails Refusal.too_much_quantity }
  claim if fails { identical(self, old self) } else { @reference == old @reference }
  claim if succeeds { not (old self).is_used(result) and @order(result) == order }
  claim if succeeds { is_one_more(@orders(), (old self).orders(), order) }
  claim if succeeds { leaves_the_others(old self, self, result) }

  // It ranks behind its equals.
  claim if succeeds { has_last_turn(self, result) }

  // Serials count the arrivals from 0, with no gaps. They don't decide rank, but they let a caller
  // keep a list in the order of arrival and find an order's place in it, as `Replay.name_of` does.
  claim if succeeds {
    result.serial == (old self).arrivals() and @arrivals() == result.serial + 1
  }

  claim if succeeds {
    every other: OrderId {
      (old self).order(other) is none or other.serial < result.serial
    }
  }

  if not @depth.has_room_for(order) { fail Refusal.too_much_quantity }
  change_depth(edit @depth, edit @best, @reference, order, order.quantity)

  nonce = clock.random_id(Int.max_value())
  entry = Entry { serial: @next_serial, nonce, turn: @next_turn, order }
  @next_serial += 1
  @next_turn += 1
  entry.id(@tag, @entries.add(entry))
}

pub fn Book.cancel(edit self, id: OrderId) fails Refusal {
  // Cancelling an unknown order, or one that has gone, is refused and changes nothing.
  claim fails == ((old self).order(id) is none)
  claim if fails { fails Refusal.not_resting }
  claim if fails { identical(self, old self) } else { @reference == old @reference }
  claim @order(id) is none and @arrivals() == (old self).arrivals()
  claim if (old self).order(id) is some(order) {
    is_one_more((old self).orders(), @orders(), order)
  }

  claim leaves_the_others(old self, self, id)

  if @order(id) is none { fail Refusal.not_resting }
  @resize(id, 0)
}

// Sets what's left of a resting order, which keeps its id. It also keeps its place unless it grows.
// Then it goes behind its equals, or the added shares would trade before some that came earlier.
pub fn Book.amend(edit self, id: OrderId, quantity: Quantity) fails Refusal {
  spec before = old self
  claim if before.order(id) is some(order) {
    amended = Order { ..order, quantity }
    if fits_in_place_of(before.orders(), order, quantity) {
      succeeds and @order(id) == amended and is_replaced(before.orders(), @orders(), order, amended)
    } else {
      fails Refusal.too_much_quantity
    }
  } else {
    fails Refusal.not_resting
  }

  claim if fails { identical(self, before) }
  claim @reference == before.reference and @arrivals() == before.arrivals()
  claim leaves_the_others(before, self, id)
  claim if succeeds and quantity > before.left_of(id) {
    has_last_turn(self, id)
  } else {
    has_same_terms(before, self, id)
  }

  // Nobody who waits on the same terms finds more shares ahead of them than before.
  claim every other: OrderId {
    if @order(other)?.kind == @order(id)?.kind and is_ahead(self, id, other) {
      is_ahead(before, id, other) and @left_of(id) <= before.left_of(id)
    }
  }

  order = @order(id) else fail Refusal.not_resting
  if quantity == order.quantity { return }
  if quantity > order.quantity {
    added = Order { ..order, quantity: quantity - order.quantity }
    if not @depth.has_room_for(added) { fail Refusal.too_much_quantity }
  }

  @resize(id, quantity)
}

// Sets what's left of a resting order, as every cancel, amend, trade and expiry does. An order that
// grows takes the next turn, and one that has nothing left goes.
fn Book.resize(edit self, id: OrderId, quantity: Total) {
  proved require @order(id) is some(order)
    and quantity != order.quantity
    and fits_in_place_of(@orders(), order, quantity)

  spec before = old self
  claim @reference == before.reference and @arrivals() == before.arrivals()
  claim @left_of(id) == quantity and leaves_the_others(before, self, id)
  claim if quantity > before.left_of(id) {
    has_last_turn(self, id)
  } else {
    has_same_terms(before, self, id)
  }

  claim if before.order(id) is some(order) {
    depth_types.willing_depth_changed_by(before.depth, @depth, order, quantity - order.quantity)
      and if @order(id) is some(left) {
        left.side == order.side
          and left.kind == order.kind
          and is_replaced(before.orders(), @orders(), order, left)
      } else {
        is_one_more(before.orders(), @orders(), order)
      }
  }

  spec at = @entries.position_of(id.slot)
  edit entry = @entries.at(id.slot)
  order = entry.order
  if quantity == 0 {
    remove_entry(edit @entries, id.slot)
    proof removal_subtracts(before.orders(), at)
  } else {
    entry.order.quantity = quantity
    if quantity > order.quantity {
      entry.turn = @next_turn
      @next_turn += 1
    }

    proof resizing_adds(before.orders(), at, Order { ..order, quantity })
  }

  prove leaves_other_slots(before.entries, @entries, id.slot)
  prove order_sums_changed_by(before.orders(), @orders(), order, quantity - order.quantity)
  change_depth(edit @depth, edit @best, @reference, order, quantity - order.quantity)
}

// Records that an order's quantity has risen or fallen by `change`, and finds the best quote again.
// It takes a book's fields, because a book can't be passed on while its claims are broken.
fn change_depth(edit depth: Depth, edit best: Quote, reference: Price, order: Order, change: Int) {
  proved require change != 0 and change > Int.min_value()
  proved require depth.recorded(order.side, order.kind) + change >= 0
  proved require depth.overall.on(order.side) + change <= Int.max_value()

  if change > 0 {
    depth.add(Order { ..order, quantity: change })
  } else {
    depth.remove(Order { ..order, quantity: -change })
  }

  best = auction.best_quote(depth, reference)
}

// This is a function of its own because where the values go is hard to prove amid a whole book.
fn remove_entry(edit entries: IdMap<Entry>, slot: Id<Entry>) {
  proved require entries.has(slot)
  claim entries.values == (old entries.values).swap_removed((old entries).position_of(slot))
  claim not entries.has(slot) and leaves_other_slots(old entries, entries, slot)

  _ = entries.remove(slot)
}
