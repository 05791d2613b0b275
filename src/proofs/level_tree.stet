// What the proofs need to know about the sums and the height of a tree of levels.
part of level_tree

// Buyers are all willing up to the lowest level, and none is above the highest. Sellers are the
// other way round.
pub proof fn willing_at_the_ends(tree: Tree, price: Price) {
  spec buyers = willing(tree.levels(), :buy, price)
  spec sellers = willing(tree.levels(), :sell, price)
  claim if price <= tree.first().price { buyers == tree.totals().buy }
  claim if price == tree.last().price { buyers == tree.last().totals.buy }
  claim if price > tree.last().price { buyers == 0 }
  claim if price >= tree.last().price { sellers == tree.totals().sell }
  claim if price == tree.first().price { sellers == tree.first().totals.sell }
  claim if price < tree.first().price { sellers == 0 }

  if tree is :branch(branch) {
    willing_at_the_ends(branch.low, price)
    willing_at_the_ends(branch.high, price)
  }
}

proof fn new_level_changes_the_sums(level: Level, side: Side, change: Int) {
  require every on: Side {
    level.totals.on(on) == if on == side { change } else { 0 }
  }

  claim level_sums_changed_by([], [level], level.price, side, change)
}

// A change to some of the levels is the same change to them all.
proof fn part_changes_the_whole(
  before: [Level],
  after: [Level],
  rest: [Level],
  price: Price,
  side: Side,
  change: Int,
) {
  require is_in_range(price) and level_sums_changed_by(before, after, price, side, change)

  claim level_sums_changed_by(before + rest, after + rest, price, side, change)
  claim level_sums_changed_by(rest + before, rest + after, price, side, change)
}

// A balanced tree that was any taller would hold more quantity than its totals can.
proof fn is_shallow(low: Tree, high: Tree) {
  require can_join(low, high, 1)
  claim low.height() < 128 and high.height() < 128

  tall_is_heavy(low)
}

proof fn tall_is_heavy(tree: Tree) {
  claim tree.totals().buy + tree.totals().sell >= 1 << (tree.height() / 2)

  if tree is :branch(branch) {
    tall_is_heavy(branch.low)
    tall_is_heavy(branch.high)
  }
}

pub proof fn has_level_if_recorded(levels: [Level], price: Price) {
  claim (any level in levels { level.price == price })
    == (recorded(levels, :buy, price) > 0 or recorded(levels, :sell, price) > 0)
}
