#!/bin/sh
# Tries the built program, $PROGRAM, on the examples. It runs in an empty folder.
set -eu
examples=$(dirname "$0")/../examples

for expected in "$examples"/*.txt; do
  "$PROGRAM" "$examples/new-zealand.json" "${expected%.txt}.json" > report
  diff "$expected" report
done

# README.md shows the example's two files and its report as they are.
fenced() { sed -n "/^\`\`\`$1\$/,/^\`\`\`\$/p" "$examples/../README.md" | grep -v '^```'; }
cat "$examples/new-zealand.json" "$examples/consultant.json" > files
fenced json | diff files -
fenced text | diff "$examples/consultant.txt" -

"$PROGRAM" --help > help
grep -q usage help
