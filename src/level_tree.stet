// Price levels in a balanced tree, so that no change or search has to visit them all.
part proofs/level_tree

import ./orders { Price, Side, Total, accepts, is_in_range }

pub data Totals { buy: Total = 0, sell: Total = 0 }

pub fn Totals.on(self, side: Side) -> Total {
  match side {
    :buy => @buy
    :sell => @sell
  }
}

pub fn changed_totals(totals: Totals, side: Side, change: Int) -> Totals {
  proved require 0 <= totals.on(side) + change <= Int.max_value()

  match side {
    :buy => Totals { ..totals, buy: totals.buy + change }
    :sell => Totals { ..totals, sell: totals.sell + change }
  }
}

// Nothing trades before the open, so buys and sells can rest at the same price.
pub data Level { price: Price, totals: Totals } where totals.buy > 0 or totals.sell > 0

// An AVL tree, with the levels in its leaves.
pub type Tree = leaf(Level) | branch(Branch)

// A branch keeps what a search needs to know of its levels, so that it needn't go down to them.
pub type Branch {
  pub readonly low: Tree,
  pub readonly high: Tree,
  first: Level,
  last: Level,
  totals: Totals,
  height: Int,
}
  claim @low.last().price < @high.first().price
  claim @first == @low.first() and @last == @high.last()
  claim @totals.buy == @low.totals().buy + @high.totals().buy
  claim @totals.sell == @low.totals().sell + @high.totals().sell
  claim @height == max(@low.height(), @high.height()) + 1
  claim -1 <= @low.height() - @high.height() <= 1

  // These follow from the rest, and are here so that other proofs needn't work them out.
  claim 1 <= @height <= 128
  claim @first.price < @last.price
  claim @first.totals.sell <= @totals.sell and @last.totals.buy <= @totals.buy

pub fn Tree.first(self) -> Level {
  match self {
    :leaf(level) => level
    :branch(branch) => branch.first
  }
}

pub fn Tree.last(self) -> Level {
  match self {
    :leaf(level) => level
    :branch(branch) => branch.last
  }
}

pub fn Tree.totals(self) -> Totals {
  match self {
    :leaf(level) => level.totals
    :branch(branch) => branch.totals
  }
}

pub fn Tree.height(self) -> Int {
  match self {
    :leaf(_) => 0
    :branch(branch) => branch.height
  }
}

// The levels, from the lowest price to the highest.
pub spec fn Tree.levels(self) -> [Level] {
  claim every level in result { @first().price <= level.price <= @last().price }
  claim every i in 0..result.size {
    every j in i + 1..result.size { result[i].price < result[j].price }
  }

  claim result.size > 0 and result[0] == @first() and result[result.size - 1] == @last()
  claim result.sum(level => level.totals.buy) == @totals().buy
  claim result.sum(level => level.totals.sell) == @totals().sell

  match self {
    :leaf(level) => [level]
    :branch(branch) => branch.low.levels() + branch.high.levels()
  }
}

pub spec fn levels_of(tree: Tree?) -> [Level] {
  if tree is some(root) { root.levels() } else { [] }
}

// The quantity on one side at a price.
pub spec fn recorded(levels: [Level], side: Side, price: Price) -> Int {
  levels.sum(level => if level.price == price { level.totals.on(side) } else { 0 })
}

// The quantity on one side that's willing to trade at a price.
pub spec fn willing(levels: [Level], side: Side, price: Price) -> Int {
  claim result >= 0
  claim if side == :buy { result <= levels.sum(level => level.totals.buy) }
  claim if side == :sell { result <= levels.sum(level => level.totals.sell) }

  levels.sum(level => {
    if accepts(side, :limit(level.price), price) { level.totals.on(side) } else { 0 }
  })
}

pub fn Tree.quantity(self, side: Side, price: Price) -> Total {
  claim result == recorded(@levels(), side, price)
  claim result <= @totals().on(side)

  match self {
    :leaf(level) => if level.price == price { level.totals.on(side) } else { 0 }
    :branch(branch) => if price < branch.high.first().price {
      branch.low.quantity(side, price)
    } else {
      branch.high.quantity(side, price)
    }
  }
}

// Returns the quantity on each side that's willing to trade at a price, which needn't have a level.
pub fn Tree.willing_at(self, price: Price) -> Totals {
  claim result.buy == willing(@levels(), :buy, price)
  claim result.sell == willing(@levels(), :sell, price)
  claim result.buy <= @totals().buy and result.sell <= @totals().sell

  match self {
    :leaf(level) => Totals {
      buy: if price <= level.price { level.totals.buy } else { 0 },
      sell: if price >= level.price { level.totals.sell } else { 0 },
    }
    :branch(Branch { low, high, .. }) => if price < high.first().price {
      proof willing_at_the_ends(high, price)
      changed_totals(low.willing_at(price), :buy, high.totals().buy)
    } else {
      proof willing_at_the_ends(low, price)
      changed_totals(high.willing_at(price), :sell, low.totals().sell)
    }
  }
}

pub fn Tree.append_to(self, edit list: List<Level>) {
  claim list == old list + @levels()

  match self {
    :leaf(level) => list.push(level)
    :branch(branch) => {
      branch.low.append_to(edit list)
      branch.high.append_to(edit list)
    }
  }
}

// Returns a tree with one level.
pub fn leaf(price: Price, side: Side, quantity: Int) -> Tree {
  proved require quantity > 0

  :leaf(Level { price, totals: changed_totals(Totals {}, side, quantity) })
}

// Adds to one side's quantity at a price, or takes from it if `change` is negative. Returns none
// if that leaves no levels.
pub fn changed(take tree: Tree, price: Price, side: Side, change: Int) -> Tree? {
  proved require change != 0 and recorded(tree.levels(), side, price) + change >= 0
  proved require tree.totals().on(side) + change <= Int.max_value()
  claim level_sums_changed_by((old tree).levels(), levels_of(result), price, side, change)
  claim every on: Side {
    (result?.totals().on(on) else 0) - (old tree).totals().on(on)
      == if on == side { change } else { 0 }
  }

  claim if result is some(after) {
    after.first().price >= min(price, (old tree).first().price)
      and after.last().price <= max(price, (old tree).last().price)
      and -1 <= after.height() - (old tree).height() <= 1
  } else {
    (old tree).height() == 0
  }

  match take tree {
    :leaf(level) => if price != level.price {
      added = leaf(price, side, change)
      proof new_level_changes_the_sums(added.first(), side, change)
      proof part_changes_the_whole([], added.levels(), [level], price, side, change)
      if price < level.price { joined(added, :leaf(level)) } else { joined(:leaf(level), added) }
    } else {
      totals = changed_totals(level.totals, side, change)
      if totals == Totals {} { none } else { Tree.leaf(Level { price, totals }) }
    }
    :branch(Branch { low, high, .. }) => if price < high.first().price {
      spec before = low.levels()
      new_low = changed(low, price, side, change)
      proof part_changes_the_whole(before, levels_of(new_low), high.levels(), price, side, change)
      balanced(new_low else return high, high)
    } else {
      spec before = high.levels()
      new_high = changed(high, price, side, change)
      proof part_changes_the_whole(before, levels_of(new_high), low.levels(), price, side, change)
      balanced(low, new_high else return low)
    }
  }
}

// Whether one side's quantity at one price changed by `change`, and no other did.
pub spec fn level_sums_changed_by(
  before: [Level],
  after: [Level],
  price: Price,
  side: Side,
  change: Int,
) -> Bool {
  opaque
  every on: Side {
    every at: Price {
      recorded(after, on, at) - recorded(before, on, at)
          == (if on == side and at == price { change } else { 0 })
        and willing(after, on, at) - willing(before, on, at)
          == (if on == side and accepts(side, :limit(price), at) { change } else { 0 })
    }
  }
}

spec fn can_join(low: Tree, high: Tree, most_apart: Int) -> Bool {
  low.last().price < high.first().price
    and low.totals().buy + high.totals().buy <= Int.max_value()
    and low.totals().sell + high.totals().sell <= Int.max_value()
    and -most_apart <= low.height() - high.height() <= most_apart
}

// What a branch has in common with its halves.
spec fn has_halves(tree: Tree, low: Tree, high: Tree) -> Bool {
  tree.levels() == low.levels() + high.levels()
    and tree.first() == low.first()
    and tree.last() == high.last()
    and tree.totals().buy == low.totals().buy + high.totals().buy
    and tree.totals().sell == low.totals().sell + high.totals().sell
    and tree.height() == max(low.height(), high.height()) + 1
}

// Joins two trees, and rotates them if one has become too tall.
fn balanced(take low: Tree, take high: Tree) -> Tree {
  proved require can_join(low, high, 2)
  claim result.levels() == (old low).levels() + (old high).levels()
  claim result.first() == (old low).first() and result.last() == (old high).last()
  claim result.totals().buy == (old low).totals().buy + (old high).totals().buy
  claim result.totals().sell == (old low).totals().sell + (old high).totals().sell
  claim 0 <= result.height() - max((old low).height(), (old high).height()) <= 1
  claim if -1 <= (old low).height() - (old high).height() <= 1 {
    result.height() == max((old low).height(), (old high).height()) + 1
  }

  if low.height() > high.height() + 1 {
    (a, b) = halves(low)
    if a.height() >= b.height() { return joined(a, joined(b, high)) }
    (b_low, b_high) = halves(b)
    return joined(joined(a, b_low), joined(b_high, high))
  }

  if high.height() > low.height() + 1 {
    (a, b) = halves(high)
    if b.height() >= a.height() { return joined(joined(low, a), b) }
    (a_low, a_high) = halves(a)
    return joined(joined(low, a_low), joined(a_high, b))
  }

  joined(low, high)
}

fn halves(take tree: Tree) -> (Tree, Tree) {
  proved require tree.height() > 0
  claim has_halves(old tree, result.0, result.1) and can_join(result.0, result.1, 1)

  :branch(Branch { low, high, .. }) = take tree else never
  (low, high)
}

fn joined(take low: Tree, take high: Tree) -> Tree {
  proved require can_join(low, high, 1)
  claim has_halves(result, old low, old high)

  proof is_shallow(low, high)
  first = low.first()
  last = high.last()
  height = max(low.height(), high.height()) + 1
  totals = Totals {
    buy: low.totals().buy + high.totals().buy,
    sell: low.totals().sell + high.totals().sell,
  }

  :branch(Branch { low, high, first, last, totals, height })
}
