# Reviews

## 2027-01-08, a second look

One bug was found. This review looked at visits with more states than the last one tried, and at preparation that's only needless as a group.

**Bug**

1. **The crew is told to unlock the rotor, restart the turbine, stop it and lock the rotor again, for nothing.** Here the rotor has to be indexed before it's locked, and indexing needs the turbine running. Y1 to N3 are breakers.

       state() { printf 'state %s\n  at %s\n%b  enter Enter it\n%b  undo Undo it\n%b' "$@"; }
       task() {
         echo "task $1"; shift
         for step; do printf '  step Work\n    at %s\n' "$step" | sed 's/, /\n    needs /g'; done
       }
       { printf 'level %s m\n' 'Base: 4' 'Yaw: 92' 'Nacelle: 96' 'Hub: 98'
         stop='  needs stopped\n'
         state stopped Base
         state braked Nacelle "$stop"
         state indexed Nacelle '' '    needs not stopped\n'
         state locked Nacelle "$stop" '    needs braked\n    needs indexed\n' '    needs braked\n'
         state hatch Nacelle '  needs locked\n'
         for b in Y1 Y2 Y3; do state $b Yaw "$stop"; done
         for b in B1 B2 B3; do state $b Base "$stop"; done
         for b in N1 N2 N3; do state $b Nacelle "$stop"; done
         task A Hub 'Nacelle, not indexed'
         task B Base 'Yaw, N3, Y1'
         task C 'Hub, N2, hatch'
         task D 'Base, Y1' Nacelle
         task E 'Yaw, B3, locked' 'Base, B1, Y1'
         task F 'Nacelle, stopped' 'Nacelle, not indexed' 'Nacelle, not Y1'
         task G 'Yaw, B2'
         task H 'Hub, N1, B2, N3, hatch' 'Hub, Y3, Y2'
         echo 'visit V'; printf '  task %s\n' A B C D E F G H
       } > tmp/relock.txt
       tmp/main tmp/relock.txt

   The program prints 57 steps and 560 m. Steps 17, 18 and 23 unlock the rotor, release the brake and restart the turbine. Steps 24, 25 and 32 to 34 index, stop, brake, lock and undo the indexing. No task needs any of that: the only task steps between them are B's and G's, which need just breakers.

   The right answer leaves those states alone. With the eight steps struck out and the rest in the same order, every need is still met and everything is restored, in 49 steps and 468 m. So the pack breaks rule 7 in NOTES.md. It does say "the least that was found", but that only excuses rule 6: rule 7 has no exception for a search that's cut short.

   It can cost a task. Give every step `takes 5 min`, and the visit `window 08:00-14:30`, `ascent 10 s/m` and `descent 6 s/m`. The 49 steps leave at 14:10. The program defers H as "45 min over", on a pack that says "the least possible".

   Of 473 random visits with such states and 4 to 24 tasks, 11 had steps to strike out, from 16 to 28 each.

**Tried**
- About 2,000 random visits of up to 18 states and 24 tasks. For each pack, a separate program found the fewest of its steps that still do the work safely, in the same order. None panicked, and none was refused.
- Single tasks with 8 to 40 breakers on one to four levels, with a test run before the work or after it.
- A library of 5,500 tasks and 500 states, 5,000 visits, a task of 2,000 steps, 100 levels, 2,000 items, 300 tasks in a window and a chain of 60 states. Each took 3 s at most.
- Windows-1252 and UTF-16 files, which are refused. Odd and overlong turbine names, `..` in `--out`, and packs that are links to each other. No input was replaced, and no pack was saved over another's.

**For the owner to decide,** besides the earlier review's five

1. **Even a task of one step can be refused though possible.** With the example library, let it need 16 breakers at Nacelle that each need the turbine stopped, and a state at Nacelle whose `enter` needs the turbine running. The right answer is 38 steps and 188 m, as fifteen breakers get 36 steps. The program exits 1 with "no way to prepare", and no turbine gets a pack. README.md's example of this needs the breakers opened twice.
2. **Twelve tasks can take over a minute.** To HT-07's tasks, add a `must` that needs 12 breakers on four levels and then a test run. That took 9 s with no window, and 79 s with `window 08:00-16:00`. The slow cases known so far had 44 tasks or more.
3. **`opposite not locked` under `state locked` is refused,** with "there's already a state named 'not locked'", though the planner declared it once. So is `opposite running` under `state not running`. Should they be allowed?
4. **A comment at the end of a `visit` line becomes part of the turbine's name.** So `visit HT-03 # urgent` and `visit HT-03` give one turbine two separate packs, with no warning.

## 2027-01-08, after the meal break

No bug was found outside the gaps that README.md and NOTES.md name. The first gap below is wider than README.md said.

**Tried**
- 47,000 small random visits, half of which got a pack, against a separately written exhaustive planner. Climbs, minutes, step counts, starts, breaks, deferrals, refusals and bags all agreed. They included level needs, circles of states and levels below 0 m.
- 15,000 larger ones with up to 12 states and 16 tasks, of which 448 were cut short. None panicked, broke a safety rule or had preparation that could be struck out.
- The edges of heights, quantities, windows and breaks, Norwegian and invisible characters, a byte-order mark and CR LF.
- Pipes, a file given twice or cut short, a pack fed back in, an input reached through links in the `--out` folder, four runs saving at once, and printing to a full disk. No input was replaced.

**For the owner to decide,** worst first

1. **A plain task that isolates, test-runs and isolates again is refused, and no turbine in the run gets a pack.** You accepted the search's budget "with the limits that README.md gives". Those said that switching sixteen states still gives a pack, and that refusal had been seen with forty that need each other. Is the budget still enough?

       { for i in $(seq 16); do
           printf 'state B%s open\n  at Nacelle\n  needs turbine stopped\n' $i
           printf '  enter Open it\n  undo Close it\n'
         done
         printf 'task Service the converter\n  at Nacelle\n'
         echo '  step Work';      seq -f '    needs B%g open' 16
         echo '  step Test run';  echo '    needs turbine running'
         echo '  step Retighten'; seq -f '    needs B%g open' 16
         printf 'visit V\n  task Service the converter\n'
       } > tmp/breakers.txt
       tmp/main examples/library.txt tmp/breakers.txt

   The right answer is 73 steps and 280 m: the pack that fifteen breakers get, with one more breaker. The program exits 1 with "no way to prepare for 'Service the converter' was found in a long search: see whether its states' needs contradict each other". None do. Twelve breakers are refused too, if they're spread over Nacelle, Tower base, Yaw deck and Hub, with the test run at Tower base.
2. **Work that fits can be deferred, or its musts refused.** One visit of 16 tasks, each of one to three steps on the example's states, fits 06:00-15:22 with 434.5 m of climbing. Listed in reverse, it climbs 473 m and defers a task as "26 min over". As musts, it's refused with "don't fit in the window: 26 min over", and no word that the search was cut short. It's rare: reversing the list changed the climb or the hours of 3 in 1,500 such visits, of 6 to 16 tasks. Should a deferral or a refusal say when it isn't sure?
3. **A break can fall between stopping the turbine and padlocking its switch.** With the example library, give a visit `window 08:30-15:00`, `break 30 min by 08:36` and `task Sample the gear oil`. With `break 30 min by 11:40`, HT-11's crew eats with the brake pads out. Both follow the ticket. Should a planner be able to keep two steps together?
4. **An old pack looks like a new one.** Save the example with `--out`, shorten HT-11's window to end at 09:00, and save again. That's refused, but the folder still has an undated pack that says "leave at 12:59, with 1 min to spare".
5. **Many short tasks are slow in an ordinary window.** With copies of the example's tasks at 5 minutes a step, and a break, one turbine took 29 s for 44 tasks in 8 hours, and 100 s for 66 in 12 hours. README.md's slow case has 110 tasks and 24 hours.
