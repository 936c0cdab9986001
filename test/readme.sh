#!/bin/sh
# Runs each program that README.md shows, and compares what it prints with the block after it.
#
# Only its import is changed, since `stet add` is too slow for here. slow/import.sh runs the same
# programs unchanged.
set -eu

mkdir -p tmp
folder=$(mktemp -d "$PWD/tmp/readme.XXXXXX")
trap 'rm -rf "$folder"' EXIT

awk -v folder="$folder" -f test/helpers/examples.awk README.md
for example in "$folder"/*.example; do
  sed 's|^import local/paritymap|import ../../paritymap|' "$example" > "$folder/main.stet"
  stet run "$folder/main.stet" > "$folder/printed"
  diff "$example.output" "$folder/printed"
done
