#!/bin/sh
# Replays files in which a change could take time for every level, or for every order at its level. Set
# PROGRAM to the full path of an optimized build, which takes a few seconds at most for each.
set -eu

folder=$(mktemp -d)
trap 'rm -r "$folder"' EXIT
cd "$folder"

# Replays the file orders, which $1 describes, and expects $2 to be the last line that's printed.
expect_quick() {
  timeout 15 "$PROGRAM" --reference 1 orders > out || { echo "$1: failed or too slow"; exit 1; }
  [ "$(tail -n 1 out)" = "$2" ] || { echo "$1: ended with '$(tail -n 1 out)'"; exit 1; }
}

awk 'BEGIN {
  print "sell s 10 market"
  for (i = 300000; i > 0; i--) print "buy b" i, 1, i
  for (i = 1; i <= 299000; i++) print "cancel b" i
}' > orders
expect_quick 'levels that open and close below all the others' \
  '599001: price 299991 volume 10 imbalance 0'

awk 'BEGIN {
  for (i = 1; i <= 50000; i++) print "buy b" i, 1, i "\nsell s" i, 1, i
  for (i = 0; i < 450000; i++) print "buy m" i " 100000 market\ncancel m" i
}' > orders
expect_quick 'market orders that swing the price across the book' \
  '1000000: price 25000 volume 25000 imbalance 1 buy'

awk 'BEGIN {
  print "sell s 10 market"
  for (i = 0; i < 500000; i++) print "buy b" i, 1, 1
  for (i = 1; i < 500000; i++) print "cancel b" i * 7919 % 500000
}' > orders
expect_quick 'cancels from all over one long queue' '1000000: price 1 volume 1 imbalance 9 sell'

# Every order grows and then shrinks. In one queue, the last to grow is then listed last.
for levels in 1 500000; do
  awk -v levels="$levels" 'BEGIN {
    for (i = 0; i < 500000; i++) print "buy b" i, 1, 1 + i % levels
    for (i = 0; i < 500000; i++) print "amend b" i * 7919 % 500000, 3
    for (i = 0; i < 500000; i++) print "amend b" i, 2
    print "orders"
  }' > orders
  if [ "$levels" = 1 ]; then last=b492081; else last=b0; fi
  expect_quick "amends on $levels levels" "1500001: buy $last 2 1"
done
