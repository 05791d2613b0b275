#!/bin/sh
# Lists and opens books of a million orders. Set PROGRAM to the full path of an optimized build, which
# takes about 15 seconds in all. A development build rechecks its id map, and takes far longer.
set -eu

script=$(cd "$(dirname "$0")/../test" && pwd)/large_open.sh
folder=$(mktemp -d)
trap 'rm -r "$folder"' EXIT
cd "$folder"
sh "$script" 1000000
