#!/bin/sh
# Lists and opens large books with the built program, $PROGRAM, and checks every line that the
# listing and the open print. $1 may give an even number of orders.
set -eu

half=$((${1:-20000} / 2))

# Replays the file orders, which $1 describes. After the answers to its adds, it has to print the
# file expected, apart from the line numbers.
expect_output() {
  timeout 60 "$PROGRAM" --reference 0 orders > out || { echo "$1: failed or too slow"; exit 1; }
  tail -n +$((2 * half + 1)) out | cut -d ' ' -f 2- | cmp - expected || { echo "$1: wrong"; exit 1; }
}

# Each buy is for 2 and each sell for 1, so half of the buys are left, or expire.
for price in 0 market; do
  awk -v half="$half" -v price="$price" 'BEGIN {
    for (i = 0; i < half; i++) print "buy b" i, 2, price "\nsell s" i, 1, price
    print "orders\nopen\norders"
  }' > orders
  awk -v half="$half" -v price="$price" 'BEGIN {
    for (i = 0; i < half; i++) print "buy b" i, 2, price
    for (i = 0; i < half; i++) print "sell s" i, 1, price
    print "open price 0 volume", half
    for (i = 0; i < half; i++) print "trade b" int(i / 2), "s" i, 1
    if (price != "market") print "no price"
    for (i = int(half / 2); i < half; i++) {
      left = i == int(half / 2) ? 2 - half % 2 : 2
      if (price == "market") print "expired b" i, left; else print "buy b" i, left, price
    }
    if (price == "market") print "no price\nno orders"
  }' > expected
  expect_output "every order at $price"
done

# Each order has a price of its own, they arrive scattered, and all of them trade. The book is then
# listed and opened many times, which mustn't take time for the orders that have gone.
awk -v half="$half" 'BEGIN {
  for (i = 0; i < half; i++) {
    price = 1 + i * 7919 % half
    print "buy b" price, 1, price "\nsell s" price, 1, -price
  }
  for (i = 0; i <= half; i++) print "orders\nopen"
}' > orders
awk -v half="$half" 'BEGIN {
  for (price = half; price > 0; price--) print "buy b" price, 1, price
  for (price = half; price > 0; price--) print "sell s" price, 1, -price
  print "open price 0 volume", half
  for (price = half; price > 0; price--) print "trade b" price, "s" price, 1
  print "no price"
  for (i = 0; i < half; i++) print "no orders\nopen no trade\nno price"
}' > expected
expect_output 'a price for each order'
