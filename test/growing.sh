#!/bin/sh
# Changes an order file while the built program, $PROGRAM, is held up in its early lines by a slow
# reader. The file is first named, and then is standard input.
set -eu

mkfifo answers

# Starts the replay with $1 as its input, and runs the command $2 once the first answer has come.
# The other answers go in the file out, and the exit code in $code.
replay_during() {
  awk 'BEGIN { for (i = 1; i <= 100000; i++) print "buy n" i, 1, 1 }' > orders
  printf 'buy a 5 10\nsell b 5 1' >> orders
  sh -c "exec \"\$PROGRAM\" --reference 10 $1" > answers 2> err &
  { read -r _ && sh -c "$2" && cat > out; } < answers
  code=0
  wait $! || code=$?
}

printf '100002: no price\n100003: open no trade\n100003: no price\n' > expected
for input in 'orders' '< orders'; do
  replay_during "$input" 'printf "0.05\nopen\n" >> orders'
  tail -n 3 out | diff expected -
  [ "$code" = 0 ] && [ ! -s err ] || { echo "$input grew, and gave $code: $(cat err)"; exit 1; }

  # A file that's emptied hasn't been replayed in full.
  replay_during "$input" ': > orders'
  [ "$code" = 2 ] && grep -q busy err || { echo "$input shrank, and gave $code: $(cat err)"; exit 1; }
done
