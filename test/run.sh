#!/bin/sh
# Tries the built program, $PROGRAM, on the examples. It runs in an empty folder.
set -eu
examples=$(dirname "$0")/../examples

"$PROGRAM" "$examples/new-zealand.json"
"$PROGRAM" --help | grep -q usage
