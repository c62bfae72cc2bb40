#!/bin/sh
# Plans three converter jobs of forty breakers: alone, among the library's tasks, and as a must in a
# window that's too short for them all.
set -eu
library=$(dirname "$0")/../examples/library.txt

breaker() {
  name=$1 level=$2
  cat <<END
state $name
  at $level
  needs turbine stopped
  enter Open it
    takes 1 min
  undo Close it
    takes 1 min
END
}

# N1 to N40 are all in the nacelle, and S1 to S40 are spread over four levels.
number=0
while [ $number -lt 40 ]; do
  for spread_level in Nacelle 'Tower base' 'Yaw deck' Hub; do
    number=$((number + 1))
    breaker N$number Nacelle
    breaker S$number "$spread_level"
  done
done > breakers.txt
needs_every_n=$(seq -f '    needs N%g' 40)
needs_every_s=$(seq -f '    needs S%g' 40)

cat > jobs.txt <<END
state indexed
  at Nacelle
  undo Clear it
    takes 1 min
  enter Index it
    takes 1 min
    needs turbine running

task Near
  at Nacelle
  step Work
    takes 10 min
$needs_every_n
  step Test run
    takes 10 min
    needs turbine running
  step Retighten
    takes 10 min
$needs_every_n

task Spread
  at Nacelle
  step Work
    takes 10 min
$needs_every_s
  step Test run
    takes 10 min
    at Tower base
    needs turbine running
  step Retighten
    takes 10 min
$needs_every_s

task Indexed
  at Nacelle
  step Work
    takes 10 min
$needs_every_n
    needs indexed

task Live
  at Nacelle
  step Work
    takes 10 min
$needs_every_s
  step Test run
    takes 10 min
$needs_every_s
    needs turbine running
END

library_tasks=$(sed -n 's/^task /  task /p' "$library")
for job in Near Spread Indexed; do
  cat <<END
visit $job alone
  task $job
visit $job among
  task $job
$library_tasks
visit $job timed
  window 08:00-16:00
  must $job
$library_tasks
END
done > visits.txt
"$PROGRAM" "$library" breakers.txt jobs.txt visits.txt --out packs
grep -q '^169 steps, with 280 m ' 'packs/Near alone.txt'
grep -q '^181 steps, with 194 m ' 'packs/Spread alone.txt'
grep -q '^86 steps, with 188 m ' 'packs/Indexed alone.txt'

printf 'visit V\n  task Live\n' > visits.txt
code=0
"$PROGRAM" "$library" breakers.txt jobs.txt visits.txt 2> errors.txt || code=$?
test "$code" = 1
grep -qF "'Live' can't be done" errors.txt
