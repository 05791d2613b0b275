// The quantity that rests at each price level, and in market orders.
import cost
import ./orders { Kind, Order, Price, Side, accepts }

// A limit on the work of changing the levels or searching them, however many there are.
pub const most_steps = 1000

pub type Total = Int where it >= 0

pub data Totals { buy: Total = 0, sell: Total = 0 }

pub fn Totals.on(self, side: Side) -> Total {
  match side {
    :buy => @buy
    :sell => @sell
  }
}

inline fn Totals.change(edit self, side: Side, by_quantity: Int) {
  match side {
    :buy => @buy += by_quantity
    :sell => @sell += by_quantity
  }
}

// Nothing trades before the open, so buys and sells can rest at the same price.
pub data Level { price: Price, totals: Totals }

pub type Depth {
  pub readonly levels: List<Level> = [],  // from the lowest price to the highest
  pub readonly market: Totals = Totals {},
  pub readonly overall: Totals = Totals {},
}
  claim every i in 0..@levels.size {
    every j in i + 1..@levels.size { @levels[i].price < @levels[j].price }
  }

  claim every level in @levels { level.totals.buy > 0 or level.totals.sell > 0 }
  claim @overall.buy == @market.buy + @levels.sum(level => level.totals.buy)
  claim @overall.sell == @market.sell + @levels.sum(level => level.totals.sell)

// What `quantity` returns, written as a sum so that a proof can follow it through a change.
pub spec fn Depth.recorded(self, side: Side, kind: Kind) -> Int {
  :limit(price) = kind else return @market.on(side)
  @levels.sum(level => if level.price == price { level.totals.on(side) } else { 0 })
}

// The quantity on one side that's willing to trade at a price.
pub spec fn Depth.willing(self, side: Side, price: Price) -> Int {
  @market.on(side) + @levels.sum(level => {
    if accepts(side, :limit(level.price), price) { level.totals.on(side) } else { 0 }
  })
}

// Whether the order's own side and level changed by `change`, and no other did.
spec fn is_changed_by(before: Depth, after: Depth, order: Order, change: Int) -> Bool {
  every side: Side {
    every kind: Kind {
      after.recorded(side, kind) - before.recorded(side, kind)
        == if side == order.side and kind == order.kind { change } else { 0 }
    }
  }
}

// The same for the quantity that's willing to trade, at each price that the order accepts.
spec fn is_willing_changed_by(before: Depth, after: Depth, order: Order, change: Int) -> Bool {
  every side: Side {
    every price: Price {
      after.willing(side, price) - before.willing(side, price)
        == if side == order.side and accepts(side, order.kind, price) { change } else { 0 }
    }
  }
}

pub fn Depth.new() -> Depth { Depth {} }

// Returns the index of the first level at or above `price`, or the number of levels if none is.
pub fn Depth.position(self, price: Price) -> Size {
  claim result <= @levels.size
  claim every i, level in @levels { (i < result) == (level.price < price) }

  @levels.partition_point(level => level.price < price)
}

// Returns the quantity that's recorded for one side, at one price or in market orders.
pub fn Depth.quantity(self, side: Side, kind: Kind) -> Total {
  claim result == @recorded(side, kind)

  :limit(price) = kind else return @market.on(side)
  if @levels.get(@position(price)) is some(level) and level.price == price {
    level.totals.on(side)
  } else {
    0
  }
}

// Whether the order's side would still add up to an Int. Every other sum is a part of that one.
pub fn Depth.has_room_for(self, order: Order) -> Bool {
  order.quantity <= Int.max_value() - @overall.on(order.side)
}

pub fn Depth.add(edit self, order: Order) {
  proved require @has_room_for(order)
  claim is_changed_by(old self, self, order, order.quantity)
  claim is_willing_changed_by(old self, self, order, order.quantity)
  claim cost.steps() <= most_steps

  match order.kind {
    :market => @market.change(order.side, order.quantity)
    :limit(price) => {
      at = @position(price)
      if @levels.get(at)?.price != price { @levels.insert(at, Level { price, totals: Totals {} }) }
      @levels[at].totals.change(order.side, order.quantity)
    }
  }

  @overall.change(order.side, order.quantity)
}

pub fn Depth.remove(edit self, order: Order) {
  proved require order.quantity <= @quantity(order.side, order.kind)
  claim is_changed_by(old self, self, order, -order.quantity)
  claim is_willing_changed_by(old self, self, order, -order.quantity)
  claim cost.steps() <= most_steps

  match order.kind {
    :market => @market.change(order.side, -order.quantity)
    :limit(price) => {
      at = @position(price)
      @levels[at].totals.change(order.side, -order.quantity)
      if @levels[at].totals == Totals {} { @levels.remove(at) }
    }
  }

  @overall.change(order.side, -order.quantity)
}
