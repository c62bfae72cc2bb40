#!/bin/sh
# Runs the built program, $PROGRAM, on the examples. It starts in an empty folder.
set -eu
here=$(dirname "$0")
examples=$here/../examples

"$PROGRAM" "$examples/library.txt" "$examples/visits.txt" > packs.txt
head -n "$(wc -l < "$here/packs/HT-03.txt")" packs.txt | diff "$here/packs/HT-03.txt" -

# All eleven tasks take one climb, from the airtight deck at -6 m to the roof at 101 m.
grep -qx '45 steps, with 107 m of climbing (the least possible)' packs.txt

"$PROGRAM" "$examples/library.txt" "$examples/visits.txt" --out week/packs
diff "$here/packs/HT-03.txt" week/packs/HT-03.txt
diff "$here/packs/HT-07.txt" week/packs/HT-07.txt
diff "$here/packs/HT-11.txt" week/packs/HT-11.txt

# Packs that couldn't be printed don't count as made.
code=0
"$PROGRAM" "$examples/library.txt" "$examples/visits.txt" > /dev/full 2> errors.txt || code=$?
test "$code" = 2
grep -qF 'the disk is full' errors.txt
