#!/bin/sh
# Runs the built program, $PROGRAM, on the examples. It starts in an empty folder.
set -eu
here=$(dirname "$0")
examples=$here/../examples

"$PROGRAM" "$examples/library.txt" "$examples/visits.txt" > packs.txt
diff "$here/HT-03.txt" packs.txt
