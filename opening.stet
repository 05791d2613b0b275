// Opens the auction: who trades with whom, and what's left for continuous trading.
part of opening_price

// Every trade is at the opening price.
pub data Trade { buyer: OrderId, seller: OrderId, quantity: Quantity }

pub data Opening {
  quote: Quote?,             // what was published just before, or none if nothing traded
  trades: List<Trade>,       // in the order that they were made
  expired: List<Remainder>,  // what was left of the market orders, in rank order
}

// Trades the published volume at the published price, which becomes the reference. What's left of
// any market order then expires, even if there was no price. The book can go on, and open again.
pub fn Book.open(edit self) -> Opening {
  quote = @indicative()
  var trades = List<Trade>()
  if quote is some(published) {
    trades = @trade(published.volume())
    @set_reference(published.price)
  }

  Opening { quote, trades, expired: @expire(:buy) + @expire(:sell) }
}

// Trades the first-ranked buy with the first-ranked sell, and so on until the volume is done.
fn Book.trade(edit self, volume: Total) -> List<Trade> {
  buys = @ranked(:buy)
  sells = @ranked(:sell)
  var trades = List<Trade>(), done = 0, next_buy = 0, next_sell = 0
  while done < volume {
    buyer = buys[next_buy].id
    seller = sells[next_sell].id
    quantity = min(@left_of(buyer), @left_of(seller))
    @reduce(buyer, quantity)
    @reduce(seller, quantity)
    trades.push(Trade { buyer, seller, quantity })
    done += quantity
    if @left_of(buyer) == 0 { next_buy += 1 }
    if @left_of(seller) == 0 { next_sell += 1 }
  }

  trades
}

// Takes away a side's market orders, and returns them in rank order.
fn Book.expire(edit self, side: Side) -> List<Remainder> {
  expired = @ranked(side).filter(resting => resting.order.kind is :market)
  for Remainder { id, order } in expired { @reduce(id, order.quantity) }
  expired
}

fn Book.set_reference(edit self, reference: Price) {
  @reference = reference
  @best = auction.best_quote(@depth, reference)
}
