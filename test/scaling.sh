#!/bin/sh
# Checks that a change costs about as much in a book with many levels as in one with few. It compares
# processor times of the built program, $PROGRAM, so that the machine's speed and load don't matter.
set -eu

# Prints the milliseconds that it takes to replay the file orders, which has 100,000 changes.
time_orders() {
  ("$PROGRAM" --reference 1 orders > out && times > times)
  test "$(wc -l < out)" -eq 100000
  awk -F '[ms ]+' 'NR == 2 { printf "%d\n", 60000 * ($1 + $3) + 1000 * ($2 + $4) }' times
}

# Prints the milliseconds that a replay takes. It has 40,000 orders on $1 levels, each $2 levels from
# the last. Market orders then swing the price to each end and back, and every order is cancelled.
replay_time() {
  awk -v levels="$1" -v stride="$2" 'BEGIN {
    for (i = 0; i < 40000; i++) print i % 2 ? "buy" : "sell", i, 1, i * stride % levels
    for (i = 0; i < 10000; i++) print i % 2 ? "buy" : "sell", "m" i, "99999 market\ncancel m" i
    for (i = 0; i < 40000; i++) print "cancel", i
  }' > orders
  time_orders
}

few=$(replay_time 101 1)

# Prices that rise, that fall, and that are scattered.
for stride in 1 39999 7919; do
  many=$(replay_time 40000 "$stride")
  if [ "$many" -gt $((5 * few + 200)) ]; then
    echo "with a stride of $stride, many levels took $many ms, and few took $few ms"
    exit 1
  fi
done

# The same for 20,000 orders on $1 levels, each of which is amended up, down, to the same and up again.
amend_time() {
  awk -v levels="$1" 'BEGIN {
    split("5 2 2 3", quantities)
    for (i = 0; i < 20000; i++) print i % 2 ? "buy" : "sell", i, 1, i % levels
    for (i = 0; i < 80000; i++) print "amend", i * 7919 % 20000, quantities[1 + int(i / 20000)]
  }' > orders
  time_orders
}

few=$(amend_time 101)

# One long queue on each side, and a level for each order.
for levels in 1 20000; do
  many=$(amend_time "$levels")
  if [ "$many" -gt $((5 * few + 200)) ]; then
    echo "amends took $many ms on $levels levels, and $few ms on 101"
    exit 1
  fi
done
