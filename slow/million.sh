#!/bin/sh
# Replays a million changes over 20,000 levels. Set PROGRAM to the full path of an optimized build,
# which takes about a second. A development build rechecks its id map as it grows, and takes minutes.
set -eu

script=$(cd "$(dirname "$0")/../test" && pwd)/large.sh
folder=$(mktemp -d)
trap 'rm -r "$folder"' EXIT
cd "$folder"
sh "$script" 20000
