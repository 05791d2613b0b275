// The quantity that rests at each price level, and in market orders.
import ./level_tree { Level, Totals, Tree, changed_totals, levels_of }
import ./orders { Kind, Order, Price, Side, Total, accepts }

pub type Depth {
  internal readonly tree: Tree? = none,
  pub readonly market: Totals = Totals {},
  pub readonly overall: Totals = Totals {},
}
  claim @overall.buy == @market.buy + (@tree?.totals().buy else 0)
  claim @overall.sell == @market.sell + (@tree?.totals().sell else 0)

// What `levels` returns.
pub spec fn Depth.all_levels(self) -> [Level] { levels_of(@tree) }

// What `quantity` returns, written as a sum so that a proof can follow it through a change.
pub spec fn Depth.recorded(self, side: Side, kind: Kind) -> Int {
  :limit(price) = kind else return @market.on(side)
  level_tree.recorded(@all_levels(), side, price)
}

// The quantity on one side that's willing to trade at a price.
pub spec fn Depth.willing(self, side: Side, price: Price) -> Int {
  claim 0 <= result <= @overall.on(side)

  @market.on(side) + level_tree.willing(@all_levels(), side, price)
}

// Whether the order's own side's total and level changed by `change`, and no other did.
spec fn recorded_depth_changed_by(before: Depth, after: Depth, order: Order, change: Int) -> Bool {
  every side: Side {
    after.overall.on(side) - before.overall.on(side)
        == (if side == order.side { change } else { 0 })
      and every kind: Kind {
        after.recorded(side, kind) - before.recorded(side, kind)
          == if side == order.side and kind == order.kind { change } else { 0 }
      }
  }
}

// The same for the quantity that's willing to trade, at each price that the order accepts.
pub spec fn willing_depth_changed_by(
  before: Depth,
  after: Depth,
  order: Order,
  change: Int,
) -> Bool {
  every side: Side {
    every price: Price {
      after.willing(side, price) - before.willing(side, price)
        == if side == order.side and accepts(side, order.kind, price) { change } else { 0 }
    }
  }
}

pub fn Depth.new() -> Depth { Depth {} }

// Returns a list of the levels, from the lowest price to the highest.
pub fn Depth.levels(self) -> List<Level> {
  claim result == @all_levels()
  claim every i in 0..result.size {
    every j in i + 1..result.size { result[i].price < result[j].price }
  }

  var levels = List<Level>()
  if @tree is some(tree) { tree.append_to(edit levels) }
  levels
}

// Returns the quantity that's recorded for one side, at one price or in market orders.
pub fn Depth.quantity(self, side: Side, kind: Kind) -> Total {
  claim result == @recorded(side, kind)

  :limit(price) = kind else return @market.on(side)
  @tree?.quantity(side, price) else 0
}

// Whether the order's side would still add up to an Int. Every other sum is a part of that one.
pub fn Depth.has_room_for(self, order: Order) -> Bool {
  order.quantity <= Int.max_value() - @overall.on(order.side)
}

pub fn Depth.add(edit self, order: Order) {
  proved require @has_room_for(order)
  claim recorded_depth_changed_by(old self, self, order, order.quantity)
  claim willing_depth_changed_by(old self, self, order, order.quantity)

  @change(order, order.quantity)
}

pub fn Depth.remove(edit self, order: Order) {
  proved require order.quantity <= @quantity(order.side, order.kind)
  claim recorded_depth_changed_by(old self, self, order, -order.quantity)
  claim willing_depth_changed_by(old self, self, order, -order.quantity)

  @change(order, -order.quantity)
}

fn Depth.change(edit self, order: Order, change: Int) {
  proved require change != 0 and @recorded(order.side, order.kind) + change >= 0
  proved require @overall.on(order.side) + change <= Int.max_value()

  match order.kind {
    :market => @market = changed_totals(@market, order.side, change)
    :limit(price) => @tree = match take @tree.take() {
      some(tree) => level_tree.changed(tree, price, order.side, change)
      none => level_tree.leaf(price, order.side, change)
    }
  }

  @overall = changed_totals(@overall, order.side, change)
}
