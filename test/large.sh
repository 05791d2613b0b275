#!/bin/sh
# Replays a large order file with the built program, $PROGRAM. It has 50 changes for each price
# level, and $1 may give an even number of levels.
set -eu

levels=${1:-2000}

# Each price from 1 up gets 15 buys and 15 sells of one unit, in a scattered order. Then the first
# 10 of each are cancelled.
awk -v levels="$levels" 'BEGIN {
  for (i = 0; i < 15 * levels; i++) {
    print "buy b" i, 1, 1 + i * 7919 % levels
    print "sell s" i, 1, 1 + i * 104729 % levels
  }
  for (i = 0; i < 10 * levels; i++) print "cancel b" i "\ncancel s" i
}' > orders

"$PROGRAM" --reference 1 orders > out
test "$(wc -l < out)" -eq $((50 * levels))

# The two middle prices tie, with pressure from opposite sides, so the reference picks the lower.
middle=$((levels / 2))
grep -qx "$((30 * levels)): price $middle volume $((15 * middle)) imbalance 15 buy" out
grep -qx "$((50 * levels)): price $middle volume $((5 * middle)) imbalance 5 buy" out
