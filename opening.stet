// Opens the auction: who trades with whom, and what's left for continuous trading.
part of opening_price

// Every trade is at the opening price.
pub data Trade { buyer: OrderId, seller: OrderId, quantity: Quantity }

pub data Opening {
  quote: Quote?,             // what was published just before, or none if nothing traded
  trades: List<Trade>,       // in the order that they were made
  expired: List<Remainder>,  // what was left of the market orders, in rank order
}

// Trades the published volume at the published price, which becomes the reference. What's left of
// any market order then expires, even if there was no price. The book can go on, and open again.
pub fn Book.open(edit self) -> Opening {
  spec before = old self
  claim result.quote == before.indicative()
  claim result.trades.sum(trade => trade.quantity) == (result.quote?.volume() else 0)
  claim if result.quote is some(quote) { keeps_limits(before, result.trades, quote.price) }
  claim keeps_priority(before, result.trades)

  // Nothing is lost or invented.
  claim every id: OrderId {
    before.left_of(id) == traded(result.trades, id) + listed(result.expired, id) + @left_of(id)
  }

  claim every id: OrderId { has_same_terms(before, self, id) }

  // All the market orders are gone, and only those expire.
  claim every id: OrderId { @order(id)?.kind != :market }
  claim every expired in result.expired { before.order(expired.id)?.kind == :market }

  claim @indicative() is none
  claim @reference == (result.quote?.price else before.reference)
  claim @arrivals() == before.arrivals()

  quote = @indicative()
  var trades = List<Trade>()
  if quote is some(published) {
    trades = @trade(published)
    @set_reference(published.price)
  }

  prove @reference == (quote?.price else before.reference)
  prove every price: Price {
    min(@depth.willing(:buy, price), @depth.willing(:sell, price)) == 0
  } by {
    no_price_matches_more(before, price)
  }

  Opening { quote, trades, expired: @expire(:buy) + @expire(:sell) }
}

// Trades the first-ranked buy with the first-ranked sell, and so on until the volume is done.
fn Book.trade(edit self, quote: Quote) -> List<Trade> {
  proved require auction.is_exact(quote, @depth)

  spec before = old self
  claim result.sum(trade => trade.quantity) == quote.volume()
  claim keeps_limits(before, result, quote.price) and keeps_priority(before, result)
  claim every id: OrderId { before.left_of(id) == traded(result, id) + @left_of(id) }
  claim only_shrinks(before, self)
  claim is_taken_from_the_top(before, self, quote.volume())

  buys = @ranked(:buy)
  sells = @ranked(:sell)
  var trades = List<Trade>(), done = 0, next_buy = 0, next_sell = 0
  while done < quote.volume() {
    invariant done == trades.sum(trade => trade.quantity)
    invariant is_queue(self, :buy, buys, next_buy) and is_queue(self, :sell, sells, next_sell)
    invariant has_traded(before, self, quote, trades)

    spec start = self
    proof queue_has_a_first(self, :buy, buys, next_buy, quote.price)
    proof queue_has_a_first(self, :sell, sells, next_sell, quote.price)
    trade = @trade_pair(buys[next_buy].id, sells[next_sell].id)
    proof trading_the_firsts_keeps_the_rules(before, start, self, quote, trades, trade)

    trades.push(trade)
    done += trade.quantity
    if @left_of(trade.buyer) == 0 { next_buy += 1 }
    if @left_of(trade.seller) == 0 { next_sell += 1 }
  }

  trades
}

// Trades the smaller of what a buy and a sell have left.
fn Book.trade_pair(edit self, buyer: OrderId, seller: OrderId) -> Trade {
  proved require @order(buyer)?.side == :buy and @order(seller)?.side == :sell
  claim result.buyer == buyer and result.seller == seller and is_one_trade(old self, self, result)

  quantity = min(@left_of(buyer), @left_of(seller))
  @resize(buyer, @left_of(buyer) - quantity)
  @resize(seller, @left_of(seller) - quantity)
  Trade { buyer, seller, quantity }
}

// Takes away a side's market orders, and returns them in rank order.
fn Book.expire(edit self, side: Side) -> List<Remainder> {
  spec before = old self
  claim every id: OrderId { before.left_of(id) == listed(result, id) + @left_of(id) }
  claim every expired in result { before.order(expired.id)?.kind == :market }
  claim every id: OrderId { @order(id)?.side != side or @order(id)?.kind != :market }
  claim only_shrinks(before, self)

  expired = @ranked(side).filter(resting => resting.order.kind is :market)
  prove expired.all_distinct(resting => resting.id)

  for at, resting in expired {
    // The earlier ones are gone, and the rest are as they were listed.
    invariant every i in 0..expired.size {
      @order(expired[i].id) == if i < at { none } else { expired[i].order }
    }

    invariant every other: OrderId {
      before.left_of(other) == listed(expired[..at], other) + @left_of(other)
    }

    invariant only_shrinks(before, self)

    @resize(resting.id, 0)
  }

  expired
}

fn Book.set_reference(edit self, reference: Price) {
  @reference = reference
  @best = auction.best_quote(@depth, reference)
}
