#!/bin/sh
# Checks what the built program, $PROGRAM, says and exits with when its output can't be written.
set -eu
. "$(dirname "$0")/helpers.sh"

printf 'buy a 5 10.5\nsell b 3 10\ncancel a\n' > accepted
printf 'cancel z\nbuy a 5 10\nsell b 5 10\nopen\n' > refused
printf 'buy a 5 10\nbogus\n' > stopped

for output in '> /dev/full' '>&-'; do
  [ "$output" = '>&-' ] || [ -w /dev/full ] || continue

  # Prices that were lost mustn't look like a replay that went well.
  expect_exit 101 sh -c "\"\$PROGRAM\" --reference 10 accepted $output"
  expect_text err "couldn't write"

  # Nor like one that only refused a change, or stopped at a line.
  expect_exit 101 sh -c "\"\$PROGRAM\" --reference 10 refused $output"
  expect_text err 'line 1: refused'
  expect_text err "couldn't write"

  expect_exit 101 sh -c "\"\$PROGRAM\" --reference 10 stopped $output"
  expect_text err 'line 2: expected'
  expect_text err "couldn't write"

  expect_exit 101 sh -c "\"\$PROGRAM\" --help $output"
  expect_text err "couldn't write"

  # With nothing to print, nothing is lost.
  expect_exit 1 sh -c "echo 'cancel z' | \"\$PROGRAM\" --reference 10 $output"
done

# A message that standard error can't take changes neither the output nor the exit code.
if [ -w /dev/full ]; then
  printf 'cancel z\nbuy a 5 10\nsell b 5 10\n' > orders
  expect_exit 1 sh -c '"$PROGRAM" --reference 10 orders 2> /dev/full'
  printf '2: no price\n3: price 10 volume 5 imbalance 0\n' | diff - out

  printf 'cancel z\nbuy a 5 10\nbogus\nsell b 5 10\n' > orders
  expect_exit 2 sh -c '"$PROGRAM" --reference 10 orders 2> /dev/full'
  echo '2: no price' | diff - out
fi

# A reader that has gone isn't reported, even if SIGPIPE is ignored. This one goes before any input.
mkfifo input answers
(trap '' PIPE && exec "$PROGRAM" --reference 10 > answers < input 2> err) &
: < answers
printf 'buy a 5 10' > input
code=0
wait $! || code=$?
[ "$code" = 141 ] && [ ! -s err ] || { echo "expected a quiet 141, but got $code: $(cat err)"; exit 1; }
