#!/bin/sh
# Gives the built program, $PROGRAM, its orders in each of the ways that it can read them.
set -eu
. "$(dirname "$0")/helpers.sh"

# A byte-order mark is skipped at the start of the input, and nowhere else.
for command in '"$PROGRAM" -r 10 orders' '"$PROGRAM" -r 10 < orders' 'cat orders | "$PROGRAM" -r 10'; do
  printf '\357\273\277buy a 5 10\n# \377\nsell b 5 10\n' > orders
  expect_exit 0 sh -c "$command"
  printf '1: no price\n3: price 10 volume 5 imbalance 0\n' | diff - out

  printf 'buy a 5 10\n\357\273\277sell b 5 10\n' > orders
  expect_exit 2 sh -c "$command"
  echo '1: no price' | diff - out
  expect_text err 'line 2: '
done

# If the caller has read some of standard input, the replay starts after that.
printf 'HEADER\nbuy a 5 10\nsell b 5 10\n' > orders
expect_exit 0 sh -c '{ read -r header; "$PROGRAM" --reference 10; } < orders'
printf '1: no price\n2: price 10 volume 5 imbalance 0\n' | diff - out

mkdir folder
expect_exit 2 "$PROGRAM" --reference 10 folder
diff /dev/null out
expect_text err "it's a folder"
