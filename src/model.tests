// Compares the book with a slow model, which works everything out again from the resting orders.
import maps
import random
import ../opening_price { Book, Opening, OrderId, Refusal, Remainder, Trade }
import ./helpers { SmallQuantity, limit, market }
import ./orders { Kind, Order, Price, Side }
import ./quotes { Quote }

// The resting orders are kept under the numbers of their arrivals, and listed from the longest
// waiting to the newest.
pub data Model { reference: Price, resting: Map<Int, Order> = Map() }

// Takes an order away, and leaves the others in their order.
pub fn Model.remove(edit self, arrival: Int) -> Order? {
  order = copy try @resting.get(arrival)
  @resting.retain((other, _) => other != arrival)
  order
}

// Amends the order, or returns why that's refused. One that grows is entered again.
pub fn Model.amend(edit self, arrival: Int, quantity: Int) -> Refusal? {
  order = copy @resting.get(arrival) else return :not_resting
  others = @total(order.side, _ => true) - order.quantity
  if i128(others) + quantity > Int.max_value() { return :too_much_quantity }
  if quantity > order.quantity { _ = @remove(arrival) }
  @resting[arrival] = Order { ..order, quantity }
  none
}

pub fn Model.total(self, side: Side, is_counted: fn(Kind) -> Bool) -> Int {
  Int(maps.sum(@resting, order => {
    if order.side == side and is_counted(order.kind) { order.quantity } else { 0 }
  }))
}

fn Model.prices(self) -> List<Price> {
  var prices = @resting.filter_map((_, order) => if order.kind is :limit(p) { p } else { none })
  prices.sort()
  prices.dedup()
  prices
}

// Strikes out prices one rule at a time.
pub fn Model.indicative(self) -> Quote? {
  var prices = @prices()
  prices.push_unique(@reference)
  var left = prices.map(price => Quote {
    price,
    demand: @total(:buy, kind => kind is :market or (kind is :limit(p) and p >= price)),
    supply: @total(:sell, kind => kind is :market or (kind is :limit(p) and p <= price)),
  })

  most_volume = try left.map(q => min(q.demand, q.supply)).max()
  if most_volume == 0 { return none }
  left.retain(q => min(q.demand, q.supply) == most_volume)

  least_imbalance = try left.map(q => (q.demand - q.supply).abs()).min()
  left.retain(q => (q.demand - q.supply).abs() == least_imbalance)

  pushed_up = left.filter(q => q.demand > q.supply).map(q => q.price).max()
  pushed_down = left.filter(q => q.demand < q.supply).map(q => q.price).min()
  left.retain(q => q.demand == q.supply or q.price == pushed_up or q.price == pushed_down)

  left.min_by(q => ((q.price - @reference).abs(), -q.price))
}

// A side's arrivals in rank order. It goes through the prices from the best, after the market.
pub fn Model.ranked(self, side: Side) -> List<Int> {
  prices = if side == :buy { @prices().reversed() } else { @prices() }
  kinds = [Kind.market] + prices.map(price => Kind.limit(price))
  arrivals = @resting.keys().filter(arrival => @resting[arrival].side == side)
  kinds.flat_map(kind => arrivals.filter(arrival => @resting[arrival].kind == kind))
}

// Each order is given by its arrival.
pub data ModelOpening {
  quote: Quote?,
  trades: List<(Int, Int, Int)> = [],  // the buyer, the seller and the quantity
  expired: List<(Int, Order)> = [],
}

// Ranks both sides again for each trade.
pub fn Model.open(edit self) -> ModelOpening {
  var opening = ModelOpening { quote: @indicative() }
  if opening.quote is some(quote) {
    @reference = quote.price
    var due = min(quote.demand, quote.supply)
    while due > 0 {
      buyer = @ranked(:buy)[0]
      seller = @ranked(:sell)[0]
      quantity = min(@resting[buyer].quantity, @resting[seller].quantity)
      opening.trades.push((buyer, seller, quantity))
      due -= quantity
      for arrival in [buyer, seller] {
        if @resting[arrival].quantity == quantity {
          _ = @remove(arrival)
        } else {
          @resting[arrival].quantity -= quantity
        }
      }
    }
  }

  for arrival in @resting.keys() {
    if @resting[arrival].kind is :market { opening.expired.push((arrival, @resting[arrival])) }
  }

  @resting.retain((_, order) => order.kind is not :market)
  opening
}

// Few prices make ties common.
type SmallPrice = Int where -3 <= it <= 4

type Step =
  | limit(Side, SmallQuantity, SmallPrice)
  | market(Side, SmallQuantity)
  | cancel(u8)
  | amend(u8, SmallQuantity)
  | open

fn check(steps: [Step], reference: Price) {
  var book = Book.new(reference), model = Model { reference }, ids = List<OrderId>()
  for step in steps {
    match step {
      :limit(side, quantity, price) =>
        add(edit book, edit model, edit ids, limit(side, quantity, Price(price)))
      :market(side, quantity) => add(edit book, edit model, edit ids, market(side, quantity))
      :cancel(choice) => cancel(edit book, edit model, ids, choice)
      :amend(choice, quantity) => amend(edit book, edit model, ids, choice, quantity)
      :open => open(edit book, edit model, ids)
    }

    expect_same(book, model, ids)
  }
}

fn add(edit book: Book, edit model: Model, edit ids: List<OrderId>, order: Order) {
  model.resting[ids.size] = order
  ids.push(book.add(order))
}

fn cancel(edit book: Book, edit model: Model, ids: [OrderId], choice: u8) {
  if ids.is_empty() { return }
  arrival = Int(choice) % ids.size
  if model.remove(arrival) is none {
    expect book.cancel(ids[arrival]) fails :not_resting
  } else {
    book.cancel(ids[arrival])
  }
}

fn amend(edit book: Book, edit model: Model, ids: [OrderId], choice: u8, quantity: Int) {
  if ids.is_empty() { return }
  arrival = Int(choice) % ids.size
  if model.amend(arrival, quantity) is some(reason) {
    book.amend(ids[arrival], quantity) catch refusal {
      expect refusal == reason
      return
    }

    panic("the amend wasn't refused")
  }

  book.amend(ids[arrival], quantity)
}

fn open(edit book: Book, edit model: Model, ids: [OrderId]) {
  expected = model.open()
  expect book.open() == Opening {
    quote: expected.quote,
    trades: expected.trades.map(((buyer, seller, quantity)) => {
      Trade { buyer: ids[buyer], seller: ids[seller], quantity }
    }),
    expired: expected.expired.map(((arrival, order)) => Remainder { id: ids[arrival], order }),
  }

  expect book.indicative() is none
}

fn expect_same(book: Book, model: Model, ids: [OrderId]) {
  expect book.indicative() == model.indicative() and book.reference == model.reference
  expect book.depth.levels().map(level => level.price) == model.prices()
  for side in Side.all {
    expect book.ranked(side) == model.ranked(side).map(arrival => {
      Remainder { id: ids[arrival], order: model.resting[arrival] }
    })

    expect book.depth.market.on(side) == model.total(side, kind => kind is :market)
    for level in book.depth.levels() {
      expect level.totals.on(side) == model.total(side, kind => kind == :limit(level.price))
    }
  }
}

test "the book agrees with the model after every step" (steps: List<Step>, reference: SmallPrice) {
  check(steps, Price(reference))
}

// Generated lists are mostly short, and seldom empty a book that was once full.
test "the book agrees with the model over a long auction that ends by cancelling every order" {
  opens_every = each(25, 1000)
  has_amends = each(false, true)
  var rng = random.new(each(0..10)), steps = List<Step>()
  for count in 1..=150 {
    side = Side.all[rng.below(2)]
    steps.push(match rng.below(10) {
      0 => :market(side, 1 + rng.below(3))
      1..=5 => :limit(side, 1 + rng.below(3), rng.below(8) - 3)
      else => :cancel(u8(rng.below(256)))
    })

    if has_amends { steps.push(:amend(u8(rng.below(256)), 1 + rng.below(3))) }
    if count % opens_every == 0 { steps.push(:open) }
  }

  for arrival in 0..150 { steps.push(:cancel(u8(arrival))) }
  check(steps, 0.5)
}

// Several books, some of them copies, and any id may be tried on any of them.
type FamilyStep =
  | new
  | copy_of(book: u8)
  | add(book: u8)
  | cancel(book: u8, id: u8)
  | amend(book: u8, id: u8, SmallQuantity)

test "an id cancels or amends its own order, in the books that have it, and no other" (
  steps: List<FamilyStep>,
) {
  var books: List<Book> = [Book.new(10)], models: List<Model> = [Model { reference: 10 }]
  var ids = List<OrderId>()
  for step in steps {
    match step {
      :new => {
        books.push(Book.new(10))
        models.push(Model { reference: 10 })
      }
      :copy_of(book) => {
        at = Int(book) % books.size
        books.push(copy books[at])
        models.push(copy models[at])
      }
      :add(book) => {
        at = Int(book) % books.size
        add(edit books[at], edit models[at], edit ids, limit(:buy, 1, 10))
      }
      :cancel(book, id) => {
        at = Int(book) % books.size
        cancel(edit books[at], edit models[at], ids, id)
      }
      :amend(book, id, quantity) => {
        at = Int(book) % books.size
        amend(edit books[at], edit models[at], ids, id, quantity)
      }
    }

    for at, book in books {
      expect_same(book, models[at], ids)
      for arrival, id in ids { expect book.order(id) == models[at].resting.get(arrival) }
    }
  }
}
