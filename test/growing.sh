#!/bin/sh
# Changes an order file while the built program, $PROGRAM, is held up in its early lines by a slow
# reader. The file is named, or is standard input. $1 may give how many small buys it starts with.
set -eu

buys=${1:-30000}
mkfifo answers

# Starts the replay with $1 as its input, and runs the command $2 once the first answer has come.
# The other answers go in the file out, and the exit code in $code.
replay_during() {
  awk -v buys="$buys" 'BEGIN { for (i = 1; i <= buys; i++) print "buy n" i, 1, 1 }' > orders
  printf 'buy a 5 10\nsell b 5 1' >> orders
  sh -c "exec \"\$PROGRAM\" --reference 10 $1" > answers 2> err &
  { read -r _ && sh -c "$2" && cat > out; } < answers
  code=0
  wait $! || code=$?
}

printf '%s\n' "$((buys + 2)): no price" "$((buys + 3)): open no trade" "$((buys + 3)): no price" \
  > expected

# Standard input is read in another way if it's also open for writing.
for input in 'orders' '< orders' '<> orders'; do
  replay_during "$input" 'printf "0.05\nopen\n" >> orders'
  tail -n 3 out | diff expected -
  [ "$code" = 0 ] && [ ! -s err ] || { echo "$input grew, and gave $code: $(cat err)"; exit 1; }
done

# A file that's emptied hasn't been replayed in full.
for input in 'orders' '< orders'; do
  replay_during "$input" ': > orders'
  [ "$code" = 2 ] && grep -q busy err || { echo "$input shrank, and gave $code: $(cat err)"; exit 1; }
done
