// The price that the command publishes, and the part that the reference plays in it.
import server/scenarios
import ../main { expect_printed }

test "a stray order that wouldn't trade leaves the price at the reference" with scenarios {
  orders = "buy a 1000000 market, sell b 1000000 market, buy c 1 0.01"
  expect_printed("100", orders, "3: price 100 volume 1000000 imbalance 0")
}

test "the reference is published if it suits both sides, and not otherwise" with scenarios {
  (reference, price) = each(("100", "100"), ("105", "102"))
  expect_printed(reference, "buy a 10 102, sell b 10 98", "2: price {price} volume 10 imbalance 0")
}

test "pressure can pass the reference over" with scenarios {
  expect_printed("100", "buy a 20 102, sell b 10 98", "2: price 102 volume 10 imbalance 10 buy")
}

test "pressure can pick the reference, beyond the levels" with scenarios {
  (orders, side) =
    each(("buy a 20 market, sell b 10 98", "buy"), ("sell a 20 market, buy b 10 102", "sell"))

  expect_printed("100", orders, "2: price 100 volume 10 imbalance 10 {side}")
}

test "the reference can have less imbalance than any level" with scenarios {
  (reference, answer) =
    each(("100", "price 100 volume 10 imbalance 0"), ("97", "price 98 volume 10 imbalance 5 buy"))

  expect_printed(reference, "buy a 10 102, buy b 5 98, sell c 10 98, sell d 5 102", "4: {answer}")
}

test "a far-off order that adds volume beats the reference" with scenarios {
  orders = "buy a 1000 market, sell b 1100 market, buy c 1 0.01"
  expect_printed("100", orders, "3: price 0.01 volume 1001 imbalance 99 sell")
}

test "the reference stays in after its level goes" with scenarios {
  (more, answer) = each(("", "5: no price"), (", sell d 5 99", "6: price 100 volume 5 imbalance 0"))
  orders = "buy a 10 100, sell b 10 100, buy c 5 101, cancel a, cancel b{more}"
  expect_printed("100", orders, answer)
}
