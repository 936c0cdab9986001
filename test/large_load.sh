#!/bin/sh
# Runs demo/tests/large_load.stet in an empty folder, since it writes real files.
set -eu

mkdir -p tmp
folder=$(mktemp -d "$PWD/tmp/load.XXXXXX")
trap 'rm -rf "$folder"' EXIT

stet build demo/tests/large_load.stet -o "$folder/main"
cd "$folder"
./main
