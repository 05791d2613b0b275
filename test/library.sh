#!/bin/sh
# Adds the library to another project, as README.md tells a vendor to, and releases the demo there.
set -eu
. "$(dirname "$0")/helpers.sh"

enter_new_vendor
grep -v '^import ' "$project/demo/main.stet" >> src/main.stet
stet run > printed
printf '200 at 10.10000000\ntraded 200\n100 left to buy\n' | diff - printed

stet release
out/main | diff - printed
