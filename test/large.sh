#!/bin/sh
# Plans a whole wind farm, and one visit that's far too large to search in full, with a window
# and without.
set -eu
library=$(dirname "$0")/../examples/library.txt

for turbine in $(seq 150); do
  echo "visit T$turbine"
  sed -n 's/^task /  task /p' "$library"
done > farm.txt
"$PROGRAM" "$library" farm.txt > packs.txt
test "$(grep -c ' 107 m of climbing (the least possible)' packs.txt)" = 150

for copy in $(seq 10); do
  sed -n '/^task /,$p' "$library" | sed "s/^task .*/& $copy/"
done > tasks.txt
{ echo "visit Big"; sed -n 's/^task /  task /p' tasks.txt; } > big.txt
"$PROGRAM" "$library" tasks.txt big.txt > pack.txt
grep -qF '(the least that was found)' pack.txt
grep -qF '[ ] 49.5 kg bearing grease' pack.txt
grep -qF '[ ] 2 x torque wrench' pack.txt

echo "  window 08:30-13:00" >> big.txt
"$PROGRAM" "$library" tasks.txt big.txt > pack.txt
grep -q '^Board at 08:30, leave at .*, with [0-9]* min to spare$' pack.txt
test "$(grep -c '^  - ' pack.txt)" = 110
test "$(grep -c '^  - .* ([1-9][0-9]* min over)$' pack.txt)" = 105

echo "  break 30 min by 12:00" >> big.txt
"$PROGRAM" "$library" tasks.txt big.txt > pack.txt
grep -q '^Board at 08:30, leave at .*, with [0-9]* min to spare$' pack.txt
test "$(grep '^Break' pack.txt)" = 'Break at 12:00, for 30 min'
