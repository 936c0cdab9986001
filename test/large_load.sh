#!/bin/sh
# Runs test/helpers/large_load.stet in an empty folder, since it writes real files.
set -eu

mkdir -p tmp
folder=$(mktemp -d "$PWD/tmp/load.XXXXXX")
trap 'rm -rf "$folder"' EXIT

stet build test/helpers/large_load.stet -o "$folder/main"
cd "$folder"
test "$(./main)" = "save 401, 1000 entries, [3], fast: true"
