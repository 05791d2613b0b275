#!/bin/sh
# Tests the output and exit codes of the built program, $PROGRAM. It runs in an empty folder.
set -eu

# Runs a command, saves what it prints in the files out and err, and checks its exit code.
expect_exit() {
  expected_code=$1
  shift
  code=0
  "$@" > out 2> err || code=$?
  if [ "$code" != "$expected_code" ]; then
    echo "$*: expected exit code $expected_code, but got $code: $(cat err)"
    exit 1
  fi
}

expect_text() {
  grep -qF -- "$2" "$1" || { echo "expected '$2' in $1, but got: $(cat "$1")"; exit 1; }
}

printf 'buy a 5 10.5\nsell b 3 10\ncancel a\n' > orders
printf '1: no price\n2: price 10.5 volume 3 imbalance 2 buy\n3: no price\n' > expected
expect_exit 0 "$PROGRAM" --reference 10 orders
diff expected out

# Prices that were lost mustn't look like a replay that went well.
if [ -w /dev/full ]; then
  expect_exit 101 sh -c '"$PROGRAM" --reference 10 orders > /dev/full'
  expect_text err "couldn't write"
fi

# Nor like one that only refused a change, or stopped at a line.
printf 'cancel z\nbuy a 5 10\nsell b 5 10\nopen\n' > refused
printf 'buy a 5 10\nbogus\n' > stopped
for output in '> /dev/full' '>&-'; do
  [ "$output" = '>&-' ] || [ -w /dev/full ] || continue
  expect_exit 101 sh -c "\"\$PROGRAM\" --reference 10 refused $output"
  expect_text err 'line 1: refused'
  expect_text err "couldn't write"

  expect_exit 101 sh -c "\"\$PROGRAM\" --reference 10 stopped $output"
  expect_text err 'line 2: expected'
  expect_text err "couldn't write"

  expect_exit 101 sh -c "\"\$PROGRAM\" --help $output"
  expect_text err "couldn't write"

  # With nothing to print, nothing is lost.
  expect_exit 1 sh -c "echo 'cancel z' | \"\$PROGRAM\" --reference 10 $output"
done

# A reader that has gone isn't reported, even if SIGPIPE is ignored. This one goes before any input.
mkfifo input answers
(trap '' PIPE && exec "$PROGRAM" --reference 10 > answers < input 2> err) &
: < answers
printf 'buy a 5 10' > input
code=0
wait $! || code=$?
[ "$code" = 141 ] && [ ! -s err ] || { echo "expected a quiet 141, but got $code: $(cat err)"; exit 1; }

echo 'cancel a' >> orders
expect_exit 1 "$PROGRAM" --reference 10 < orders
diff expected out
expect_text err 'line 4: refused'

expect_exit 2 "$PROGRAM" --reference 10 missing
expect_text err 'no such file or folder'

expect_exit 0 "$PROGRAM" --help
expect_text out usage
