#!/bin/sh
# Checks that README.md shows the demo's order file, and just what the built program, $PROGRAM,
# prints for it.
set -eu
. "$(dirname "$0")/helpers.sh"

# Prints the indented block that follows the line of README.md that starts with $1.
block_after() {
  awk -v start="$1" '
    index($0, start) == 1 { is_inside = 1; next }
    is_inside && sub(/^    /, "") { print; next }
    is_inside && NF { exit }
  ' "$project/README.md"
}

block_after "The demo's file has" | diff - "$project/demo/orders.txt"
expect_exit 0 "$PROGRAM" --reference 10 "$project/demo/orders.txt"
block_after 'The command prints this' | diff - out
