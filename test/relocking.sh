#!/bin/sh
# Plans a visit whose search is cut short on a route that unlocks the rotor and locks it again for
# nothing. The tasks only fit their window without that.
set -eu

# The arguments are a name, a level, and the needs of the state, of entering it and of undoing it.
state() {
  printf 'state %s\n  at %s\n%b' "$1" "$2" "${3-}"
  printf '  enter Enter it\n    takes 5 min\n%b' "${4-}"
  printf '  undo Undo it\n    takes 5 min\n%b' "${5-}"
}

# After the name, each argument is a step's level and its needs.
task() {
  echo "task $1"
  shift
  for step; do
    printf '  step Work\n    takes 5 min\n'
    echo "$step" | tr , '\n' | sed '1s/^/    at /; 2,$s/^/    needs/'
  done
}

stopped='  needs stopped\n'
{
  printf 'level %s m\n' 'Base: 4' 'Yaw: 92' 'Nacelle: 96' 'Hub: 98'
  state stopped Base
  state braked Nacelle "$stopped"
  state indexed Nacelle '' '    needs not stopped\n'
  state locked Nacelle "$stopped" '    needs braked\n    needs indexed\n' '    needs braked\n'
  state hatch Nacelle '  needs locked\n'
  for breaker in Y1 Y2 Y3; do state $breaker Yaw "$stopped"; done
  for breaker in B1 B2 B3; do state $breaker Base "$stopped"; done
  for breaker in N1 N2 N3; do state $breaker Nacelle "$stopped"; done
  task A Hub 'Nacelle, not indexed'
  task B Base 'Yaw, N3, Y1'
  task C 'Hub, N2, hatch'
  task D 'Base, Y1' Nacelle
  task E 'Yaw, B3, locked' 'Base, B1, Y1'
  task F 'Nacelle, stopped' 'Nacelle, not indexed' 'Nacelle, not Y1'
  task G 'Yaw, B2'
  task H 'Hub, N1, B2, N3, hatch' 'Hub, Y3, Y2'
  echo 'visit Untimed'
  printf '  must %s\n' A B C D E F G H
  printf 'visit Timed\n  window 08:00-14:30\n  ascent 10 s/m\n  descent 6 s/m\n'
  printf '  must %s\n' A B C D E F G H
} > site.txt

"$PROGRAM" site.txt --out packs
for pack in packs/Untimed.txt packs/Timed.txt; do
  test "$(sed -n 's/.* with \([0-9]*\) m of climbing .*/\1/p' $pack)" -le 468
  test "$(grep -c 'Prepare: locked' $pack)" = 1
done
