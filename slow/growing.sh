#!/bin/sh
# Changes a file of 100,000 orders during its replay. Set PROGRAM to the full path of an optimized
# build, since a development build takes most of a minute.
set -eu

script=$(cd "$(dirname "$0")/../test" && pwd)/growing.sh
folder=$(mktemp -d)
trap 'rm -r "$folder"' EXIT
cd "$folder"
sh "$script" 100000
