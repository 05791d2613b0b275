#!/bin/sh
# Proves and releases a project for each of the library's calls by itself. It takes a few minutes.
set -eu

script=$(cd "$(dirname "$0")/../test" && pwd)/library_callers.sh
folder=$(mktemp -d)
trap 'rm -r "$folder"' EXIT
cd "$folder"
sh "$script" '' amend depth order ranked open cancel
