// Applies an order file's changes to a book, and words what's published.
import ./book { Book, OrderId, Refusal }
import ./order_file { Change }
import ./orders { Price }
import ./quotes { Quote }

pub type Replay {
  pub readonly book: Book,

  // A name stays here after its order is cancelled, so a repeated cancel can't hit a newer order.
  ids: Map<Text, OrderId>,
}

pub data NameTaken {}

pub fn Replay.new(reference: Price) -> Replay { Replay { book: Book.new(reference), ids: Map() } }

pub fn Replay.apply(edit self, change: Change) {
  claim if fails { identical(self, old self) }

  match change {
    :add(name, order) => {
      if @ids.has(name) { fail NameTaken {} }
      id = @book.add(order)
      @ids[name] = id
    }
    :cancel(name) => @book.cancel(@ids.get(name) else fail Refusal.not_resting)
  }
}

pub fn describe(indicative: Quote?) -> Text {
  quote = indicative else return "no price"
  price = quote.price.text().without_trailing_zeros()
  text = "price {price} volume {quote.volume()} imbalance {quote.imbalance()}"
  if quote.pressure() is some(side) { "{text} {side.name}" } else { text }
}
