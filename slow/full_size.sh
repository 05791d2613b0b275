#!/bin/sh
# Runs scripts from test/ at sizes that are too slow for the gate: those that the arguments name, or
# else all four. Set PROGRAM to the full path of an optimized build, such as `stet build` writes. A
# development build rechecks its id map as it grows, and takes far longer.
set -eu

[ $# -gt 0 ] || set -- large large_open growing library_callers
scripts=$(cd "$(dirname "$0")/../test" && pwd)
folder=$(mktemp -d)
trap 'rm -r "$folder"' EXIT

for name in "$@"; do
  echo "test/$name.sh"
  cd "$(mktemp -d "$folder/XXXXXX")"
  case $name in
    # A million changes over 20,000 levels, which takes about a second.
    large) sh "$scripts/large.sh" 20000 ;;
    # Listings and opens of a million orders, which take about 15 seconds.
    large_open) sh "$scripts/large_open.sh" 1000000 ;;
    # A file of 100,000 orders that changes during its replay.
    growing) sh "$scripts/growing.sh" 100000 ;;
    # A project for each of the library's calls by itself, which takes a few minutes.
    library_callers) sh "$scripts/library_callers.sh" '' amend depth order ranked open cancel ;;
    *) echo "no full size is set for $name" >&2; exit 1 ;;
  esac
done
