#!/bin/sh
# Tries the built program, $PROGRAM, on the examples. It runs in an empty folder.
set -eu
examples=$(dirname "$0")/../examples

for expected in "$examples"/*.txt; do
  "$PROGRAM" "$examples/new-zealand.json" "${expected%.txt}.json" > report
  diff "$expected" report
done

"$PROGRAM" --help > help
grep -q usage help
