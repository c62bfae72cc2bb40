#!/bin/sh
# Plans three converter jobs of forty breakers: alone, among the library's tasks, and as a must in a
# window that's too short for them all.
set -eu
library=$(dirname "$0")/../examples/library.txt

# After their prefix, the arguments are the levels that the breakers are on in turn.
breakers() {
  prefix=$1
  shift
  for number in $(seq 40); do
    printf 'state %s\n  at %s\n  needs turbine stopped\n' "$prefix$number" "$1"
    printf '  enter Open it\n    takes 1 min\n  undo Close it\n    takes 1 min\n'
    set -- "$@" "$1"
    shift
  done
}

# The arguments are a level and the step's needs.
step() {
  printf '  step Work\n    takes 10 min\n    at %s\n' "$1"
  shift
  printf '    needs %s\n' "$@"
}

near=$(seq -f N%g 40)
spread=$(seq -f S%g 40)
{
  breakers N Nacelle
  breakers S Nacelle 'Tower base' 'Yaw deck' Hub
  printf 'state indexed\n  at Nacelle\n  undo Clear it\n    takes 1 min\n'
  printf '  enter Index it\n    takes 1 min\n    needs turbine running\n'
  echo 'task Near'
  step Nacelle $near; step Nacelle 'turbine running'; step Nacelle $near
  echo 'task Spread'
  step Nacelle $spread; step 'Tower base' 'turbine running'; step Nacelle $spread
  echo 'task Indexed'
  step Nacelle $near indexed
  echo 'task Live'
  step Nacelle $spread; step Nacelle $spread 'turbine running'
} > jobs.txt

for job in Near Spread Indexed; do
  printf 'visit %s alone\n  task %s\n' $job $job
  printf 'visit %s among\n  task %s\n' $job $job
  sed -n 's/^task /  task /p' "$library"
  printf 'visit %s timed\n  window 08:00-16:00\n  must %s\n' $job $job
  sed -n 's/^task /  task /p' "$library"
done > visits.txt
"$PROGRAM" "$library" jobs.txt visits.txt --out packs
grep -q '^169 steps, with 280 m ' 'packs/Near alone.txt'
grep -q '^181 steps, with 194 m ' 'packs/Spread alone.txt'
grep -q '^86 steps, with 188 m ' 'packs/Indexed alone.txt'

printf 'visit V\n  task Live\n' > visits.txt
code=0
"$PROGRAM" "$library" jobs.txt visits.txt 2> errors.txt || code=$?
test "$code" = 1
grep -qF "'Live' can't be done" errors.txt
