#!/bin/sh
# Plans sixteen tasks that fit by 12:26. Listed in reverse, their search is cut short before it
# finds that order, so each overrun has to say that it's unsure.
set -eu
library=$(dirname "$0")/../examples/library.txt

# After the name, each argument is a step's minutes, its level and any need.
task() {
  echo "task $1"
  shift
  for step; do
    printf '  step Work\n    takes %s min\n' "${step%% *}"
    echo "${step#* }" | tr , '\n' | sed '1s/^/    at /; 2s/^/    needs/'
  done
}

{
  task T1 '5 Tower base' '10 Hub' '5 Mid flange'
  task T2 '5 Yaw deck, brake applied' '5 Mid flange'
  task T3 '5 Airtight deck, yaw locked' '10 Airtight deck, brake released'
  task T4 '10 Nacelle' '10 Platform, turbine stopped'
  task T5 '10 Nacelle, oil pump isolated'
  task T6 '10 Hub' '10 Hub, yaw locked' '5 Hub, oil pump isolated'
  task T7 '5 Platform, rotor locked' '10 Yaw deck, oil pump connected' '5 Airtight deck, yaw free'
  task T8 '10 Mid flange' '10 Airtight deck, brake applied'
  task T9 '5 Platform'
  task T10 '5 Airtight deck, yaw free' '5 Tower base'
  task T11 '10 Platform, yaw locked'
  task T12 '5 Tower base' '5 Platform, yaw free'
  task T13 '5 Airtight deck, turbine running'
  task T14 '5 Hub, turbine stopped' '5 Airtight deck'
  task T15 '10 Roof, oil pump connected' '10 Platform, brake applied' '5 Platform, brake applied'
  task T16 '10 Airtight deck, yaw free'
} > tasks.txt

# The arguments are the window's end, a keyword and the tasks' numbers.
plan() {
  printf 'visit V\n  window 06:00-%s\n' "$1" > visit.txt
  keyword=$2
  shift 2
  printf "  $keyword T%s\n" "$@" >> visit.txt
  code=0
  "$PROGRAM" "$library" tasks.txt visit.txt > pack.txt 2> errors.txt || code=$?
}

plan 12:26 must $(seq 16)
test "$code" = 0

plan 12:26 task $(seq 16 -1 1)
grep -qxF '  - T1 (23 min over, by the best order found)' pack.txt

plan 09:00 must $(seq 16 -1 1)
test "$code" = 1
grep -q ': 229 min over, by the best order found$' errors.txt
