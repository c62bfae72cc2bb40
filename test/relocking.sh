#!/bin/sh
# Plans a visit whose search is cut short on a route that unlocks the rotor and locks it again for
# nothing. The tasks only fit their window without that.
set -eu

"$PROGRAM" "$(dirname "$0")/sites/relocking.txt" --out packs
for pack in packs/Untimed.txt packs/Timed.txt; do
  test "$(sed -n 's/.* with \([0-9]*\) m of climbing .*/\1/p' $pack)" -le 468
  test "$(grep -c 'Prepare: locked' $pack)" = 1
done
