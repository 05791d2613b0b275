// What the command prints for the lines "orders" and "open".
import server/scenarios
import ../main { expect_printed }

test "orders lists the buys and then the sells, and changes nothing" with scenarios {
  expect_printed(
    "10",
    "orders, sell a 2 10.50, buy b 1 -1, sell c 3 market, buy d 4 9, orders, cancel c, orders",
    "1: no orders, 2: no price, 3: no price, 4: price -1 volume 1 imbalance 2 sell, "
      + "5: price 9 volume 3 imbalance 1 buy, "
      + "6: buy d 4 9, 6: buy b 1 -1, 6: sell c 3 market, 6: sell a 2 10.5, 7: no price, "
      + "8: buy d 4 9, 8: buy b 1 -1, 8: sell a 2 10.5",
  )
}

test "an open trades down both sides in rank order" with scenarios {
  expect_printed(
    "10",
    "buy ann 300 10.10, sell bob 200 10, sell cy 100 market, buy di 150 10.05, "
      + "sell eve 250 10.05, orders, open, orders",
    "5: price 10.05 volume 450 imbalance 100 sell, 6: buy ann 300 10.1, 6: buy di 150 10.05, "
      + "6: sell cy 100 market, 6: sell bob 200 10, 6: sell eve 250 10.05, "
      + "7: open price 10.05 volume 450, 7: trade ann cy 100, 7: trade ann bob 200, "
      + "7: trade di eve 150, 7: no price, 8: sell eve 100 10.05",
  )
}

test "arrival decides who trades, also after a cancel" with scenarios {
  expect_printed(
    "10",
    "buy d 5 10, buy c 5 10, buy b 5 10, buy a 5 10, cancel d, sell s 7 10, open, orders",
    "7: open price 10 volume 7, 7: trade c s 5, 7: trade b s 2, 7: no price, "
      + "8: buy b 3 10, 8: buy a 5 10",
  )
}

test "market orders go first, and what's left of them expires" with scenarios {
  expect_printed(
    "100",
    "buy a 5 101, buy b 10 market, buy c 10 market, sell s 4 99, open, orders",
    "5: open price 101 volume 4, 5: trade b s 4, 5: expired b 6, 5: expired c 10, 5: no price, "
      + "6: buy a 5 101",
  )
}

test "if nothing trades, the reference stays" with scenarios {
  expect_printed(
    "10",
    "buy a 5 market, buy b 5 9, open, cancel b, orders, open, buy c 1 market, sell d 1 market",
    "3: open no trade, 3: expired a 5, 3: no price, 4: no price, 5: no orders, 6: open no trade, "
      + "6: no price, 7: no price, 8: price 10 volume 1 imbalance 0",
  )
}

test "a filled order is gone, and a partly filled one can be cancelled" with scenarios {
  stderr = """
    opening-price: line 4: refused: the order is unknown, or is already cancelled, filled or expired
    opening-price: line 5: refused: an earlier order has that name

    """

  expect_printed(
    "10",
    "buy a 5 10, sell b 8 10, open, cancel a, buy a 1 10, buy c 9 10, cancel b, orders",
    "3: open price 10 volume 5, 3: trade a b 5, 3: no price, "
      + "6: price 10 volume 3 imbalance 6 buy, 7: no price, 8: buy c 9 10",
    exit_code: 1,
    stderr: stderr,
  )
}

test "a remainder keeps its rank, and the reference moves" with scenarios {
  expect_printed(
    "100",
    "buy a 10 105, sell b 4 105, open, buy c 5 105, sell d 7 105, open, cancel c, "
      + "buy e 1 market, sell f 1 market",
    "6: open price 105 volume 7, 6: trade a d 6, 6: trade c d 1, 6: no price, 7: no price, "
      + "8: no price, 9: price 105 volume 1 imbalance 0",
  )
}

test "an open makes room, and open and orders can still be names" with scenarios {
  most = 9223372036854775807
  expect_printed(
    "10",
    "buy open {most} market, sell orders {most} 10, open, buy c {most} 10",
    "3: open price 10 volume {most}, 3: trade open orders {most}, 3: no price, 4: no price",
  )
}
