#!/bin/sh
# Feeds the built program, $PROGRAM, through a real pipe, and reads each answer from another before
# it sends more. A live display depends on no price being left in a buffer.
set -eu

mkfifo orders answers

# Sends $1, and expects the other arguments to be the next lines that come back.
exchange() {
  sent=$1
  shift
  printf '%b' "$sent" >&4
  for line in "$@"; do
    read -r answer <&3 || { echo "no answer came after '$sent'"; exit 1; }
    [ "$answer" = "$line" ] || { echo "expected '$line' after '$sent', but got '$answer'"; exit 1; }
  done
}

# Talks to the program that has just been started in the background.
converse() {
  exec 3< answers 4> orders
  exchange 'buy a 5 10\n' '1: no price'
  exchange 'sell b 3 10\nsell c' '2: price 10 volume 3 imbalance 2 buy'
  exchange ' 2 market\n# A comment.\n' '3: price 10 volume 5 imbalance 0'
  exchange 'buy a 1 10\n' 'opening-price: line 5: refused: an earlier order has that name'
  exchange 'cancel a\n' '6: no price'
  exchange 'buy d 1 10\n' '7: price 10 volume 1 imbalance 4 sell'
  exchange 'open\n' '8: open price 10 volume 1' '8: trade d c 1' '8: expired c 1' '8: no price'
  exchange 'orders\n' '9: sell b 3 10'
  exchange 'amend b 4\n' '10: no price'
  exec 4>&-

  code=0
  wait $! || code=$?
  [ "$code" = 1 ] || { echo "expected exit code 1, but got $code"; exit 1; }
  if read -r answer <&3; then echo "expected nothing more, but got '$answer'"; exit 1; fi
  exec 3<&-
}

# If the program holds an answer back, both ends wait, until the timeout ends it and fails the read.
timeout -s KILL 30 "$PROGRAM" --reference 10 > answers 2>&1 < orders &
converse

# A pipe that's named as the order file is read in another way than standard input.
timeout -s KILL 30 "$PROGRAM" --reference 10 orders > answers 2>&1 &
converse
