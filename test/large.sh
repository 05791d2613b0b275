#!/bin/sh
# Replays a million changes over 20,000 price levels, with the built program, $PROGRAM.
set -eu

# Each price from 1 to 20,000 gets 15 buys and 15 sells of one unit, in a scattered order. Then the
# first 10 of each are cancelled.
awk 'BEGIN {
  for (i = 0; i < 300000; i++) {
    print "buy b" i, 1, 1 + i * 7919 % 20000
    print "sell s" i, 1, 1 + i * 104729 % 20000
  }
  for (i = 0; i < 200000; i++) print "cancel b" i "\ncancel s" i
}' > orders

"$PROGRAM" --reference 1 orders > out
test "$(wc -l < out)" -eq 1000000

# 10,000 and 10,001 tie, with pressure from opposite sides, so the reference picks the lower.
test "$(sed -n 600000p out)" = '600000: price 10000 volume 150000 imbalance 15 buy'
test "$(tail -n 1 out)" = '1000000: price 10000 volume 50000 imbalance 5 buy'
