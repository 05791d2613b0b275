// What the command does with the line "amend NAME QUANTITY".
import server/scenarios
import ../main { expect_printed }
import ../order_file { Mistake }
import ../output

test "an amend publishes once, whether it's to less, to more or to the same" with scenarios {
  expect_printed(
    "10",
    "buy a 300 10.10, sell b 200 10, amend a 100, amend a 250, amend a 250, orders",
    "3: price 10 volume 100 imbalance 100 sell, 4: price 10.1 volume 200 imbalance 50 buy, "
      + "5: price 10.1 volume 200 imbalance 50 buy, 6: buy a 250 10.1, 6: sell b 200 10",
  )
}

test "an order that's made smaller keeps its place" with scenarios {
  expect_printed(
    "10",
    "buy a 5 10, buy b 5 10, amend a 2, sell s 4 10, open, orders",
    "4: price 10 volume 4 imbalance 3 buy, 5: open price 10 volume 4, 5: trade a s 2, "
      + "5: trade b s 2, 5: no price, 6: buy b 3 10",
  )
}

test "shares that an amend adds don't trade before those that came earlier" with scenarios {
  expect_printed(
    "10",
    "buy a 1 10, buy b 5 10, amend a 100, buy c 5 10, sell s 8 10, open, orders",
    "6: open price 10 volume 8, 6: trade b s 5, 6: trade a s 3, 6: no price, "
      + "7: buy a 97 10, 7: buy c 5 10",
  )
}

test "after a partial fill, an order grows if it's amended to more than is left" with scenarios {
  (quantity, listing) =
    each((6, "6: buy a 6 10, 6: buy b 5 10"), (7, "6: buy b 5 10, 6: buy a 7 10"))

  orders = "buy a 10 10, buy b 5 10, sell s 4 10, open, amend a {quantity}, orders"
  expect_printed("10", orders, listing)
}

test "a market order can be amended" with scenarios {
  expect_printed(
    "100",
    "buy a 10 market, sell s 4 99, sell t 6 101, amend a 3, amend a 12, open",
    "4: price 99 volume 3 imbalance 1 sell, 5: price 101 volume 10 imbalance 2 buy, "
      + "6: open price 101 volume 10, 6: trade a s 4, 6: trade a t 6, 6: expired a 2, 6: no price",
  )
}

test "a market order that an amend made larger trades and expires behind the others"
    with scenarios {
  expect_printed(
    "10",
    "sell a 5 market, sell b 5 market, amend a 6, buy c 2 -1.50, open, buy d 1 market, "
      + "sell e 1 market",
    "1: no price, 2: no price, 3: no price, 4: price -1.5 volume 2 imbalance 9 sell, "
      + "5: open price -1.5 volume 2, 5: trade c b 2, 5: expired b 3, 5: expired a 6, 5: no price, "
      + "6: no price, 7: price -1.5 volume 1 imbalance 0",
  )
}

test "an amend sets what's left after an open, and is refused if nothing is" with scenarios {
  reason = "refused: the order is unknown, or is already cancelled, filled or expired"
  expect_printed(
    "10",
    "buy a 10 10, sell b 4 10, open, amend a 7, amend b 1, orders, cancel a, amend a 1, "
      + "amend x 1, buy x 1 10",
    "4: no price, 6: buy a 7 10, 7: no price, 10: no price",
    exit_code: 1,
    stderr: [5, 8, 9].map(line => "opening-price: line {line}: {reason}\n").join(""),
  )
}

test "an amend is refused until its side has room" with scenarios {
  most = 9223372036854775807
  expect_printed(
    "10",
    "buy a {most - 1} 10, buy b 1 9, amend a {most}, cancel b, amend a {most}, orders",
    "4: no price, 5: no price, 6: buy a {most} 10",
    exit_code: 1,
    stderr: "opening-price: line 3: refused: that side's total quantity would be too large\n",
  )
}

test "an amend that can't be read stops the replay" with scenarios {
  (line, mistake): (Str, Mistake) =
    each(("amend a 0", :bad_quantity), ("amend a", :bad_form), ("amend a 5 10", :bad_form))

  expect_printed(
    "10",
    "buy a 5 10, {line}, orders",
    "1: no price",
    exit_code: 2,
    stderr: "opening-price: line 2: {output.explanation(mistake)}\n",
  )
}
