#!/bin/sh
# Plans sixteen tasks that fit by 12:26. Listed in reverse, their search is cut short before it
# finds that order, so each overrun has to say that it's unsure.
set -eu
library=$(dirname "$0")/../examples/library.txt
tasks=$(dirname "$0")/sites/sixteen_tasks.txt

cat > visit.txt <<END
visit V
  window 06:00-12:26
$(seq -f '  must T%g' 16)
END
"$PROGRAM" "$library" "$tasks" visit.txt > pack.txt

cat > visit.txt <<END
visit V
  window 06:00-12:26
$(seq -f '  task T%g' 16 -1 1)
END
"$PROGRAM" "$library" "$tasks" visit.txt > pack.txt
grep -qxF '  - T1 (23 min over, by the best order found)' pack.txt

cat > visit.txt <<END
visit V
  window 06:00-09:00
$(seq -f '  must T%g' 16 -1 1)
END
code=0
"$PROGRAM" "$library" "$tasks" visit.txt 2> errors.txt || code=$?
test "$code" = 1
grep -q ': 229 min over, by the best order found$' errors.txt
