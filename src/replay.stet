// Applies an order file's changes to a book, and keeps the name of each order.
import ../opening_price {
  Book, Opening, OrderId, Refusal, fits, fits_in_place_of, is_one_more, is_replaced,
}
import ./order_file { Change }
import ./orders { Order, Price }

pub type Replay {
  pub readonly book: Book,

  // A name stays here after its order has gone, so a repeated cancel can't hit a newer order.
  ids: Map<Text, OrderId>,
}
  // No two names have the same id, and no later order will get one of theirs.
  claim every _, id in @ids { @book.is_used(id) }
  claim every name, id in @ids {
    every other, other_id in @ids { name == other or id != other_id }
  }

  // The names are in the order of their arrival, so a resting order's serial finds its name.
  claim @ids.size == @book.arrivals()
  claim every id: OrderId { @book.order(id) is none or @has_name(id) }

  // Once a name's order is cancelled, filled or expired, that name never has an order again.
  claim every method {
    every name: Text {
      if (old self).is_gone(name) { @is_gone(name) }
    }
  }

// The resting order that has this name.
pub spec fn Replay.order(self, name: Text) -> Order? { @book.order(try @ids.get(name)) }

pub spec fn Replay.has_name(self, id: OrderId) -> Bool {
  0 <= id.serial < @ids.size and @ids.value_at(id.serial) == id
}

// Whether every order that traded or expired has a name, though it may no longer be resting.
pub spec fn Replay.has_names_for(self, opening: Opening) -> Bool {
  (every trade in opening.trades { @has_name(trade.buyer) and @has_name(trade.seller) })
    and every expired in opening.expired { @has_name(expired.id) }
}

pub spec fn Replay.is_taken(self, name: Text) -> Bool { @ids.has(name) }

pub spec fn Replay.is_gone(self, name: Text) -> Bool { @is_taken(name) and @order(name) is none }

spec fn changes_only(before: Replay, after: Replay, name: Text) -> Bool {
  after.book.reference == before.book.reference and every other: Text {
    other == name
      or (after.order(other) == before.order(other)
        and after.is_taken(other) == before.is_taken(other))
  }
}

pub data NameTaken {}

pub fn Replay.new(reference: Price) -> Replay {
  claim result.book.reference == reference and result.book.orders().is_empty()
  claim every name: Text { not result.is_taken(name) }

  Replay { book: Book.new(reference), ids: Map() }
}

pub fn Replay.apply(edit self, change: Change) {
  claim if fails { identical(self, old self) }
  claim if change is :add(name, order) {
    if (old self).is_taken(name) {
      fails NameTaken
    } else if not fits((old @book).orders(), order) {
      fails Refusal.too_much_quantity
    } else {
      succeeds
        and @order(name) == order
        and is_one_more(@book.orders(), (old @book).orders(), order)
        and changes_only(old self, self, name)
    }
  }

  // A cancel takes away the order of that name, and no other.
  claim if change is :cancel(name) {
    if (old self).order(name) is some(order) {
      succeeds
        and @is_gone(name)
        and is_one_more((old @book).orders(), @book.orders(), order)
        and changes_only(old self, self, name)
    } else {
      fails Refusal.not_resting
    }
  }

  // An amend sets the quantity of the order of that name, and changes no other.
  claim if change is :amend(name, quantity) {
    if (old self).order(name) is some(order) {
      amended = Order { ..order, quantity }
      if fits_in_place_of((old @book).orders(), order, quantity) {
        succeeds
          and @order(name) == amended
          and is_replaced((old @book).orders(), @book.orders(), order, amended)
          and changes_only(old self, self, name)
      } else {
        fails Refusal.too_much_quantity
      }
    } else {
      fails Refusal.not_resting
    }
  }

  match change {
    :add(name, order) => {
      if @ids.has(name) { fail NameTaken {} }
      id = @book.add(order)
      @ids[name] = id
    }
    :cancel(name) => @book.cancel(@ids.get(name) else fail Refusal.not_resting)
    :amend(name, quantity) => @book.amend(@ids.get(name) else fail Refusal.not_resting, quantity)
  }
}

pub fn Replay.open(edit self) -> Opening {
  claim @has_names_for(result)

  @book.open()
}

pub fn Replay.name_of(self, id: OrderId) -> Str {
  proved require @has_name(id)
  claim @ids.get(result) == id

  @ids.key_at(id.serial)
}
