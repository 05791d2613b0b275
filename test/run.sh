#!/bin/sh
# Tests the output and exit codes of the built program, $PROGRAM. It runs in an empty folder.
set -eu
. "$(dirname "$0")/helpers.sh"

printf 'buy a 5 10.5\nsell b 3 10\ncancel a\n' > orders
printf '1: no price\n2: price 10.5 volume 3 imbalance 2 buy\n3: no price\n' > expected
expect_exit 0 "$PROGRAM" --reference 10 orders
diff expected out

echo 'cancel a' >> orders
expect_exit 1 "$PROGRAM" --reference 10 < orders
diff expected out
expect_text err 'line 4: refused'

expect_exit 2 "$PROGRAM" --reference 10 missing
expect_text err 'no such file or folder'

expect_exit 0 "$PROGRAM" --help
expect_text out usage
