# Reviews

## 2027-01-08, after the meal break

No bug was found outside the gaps that README.md and NOTES.md name. The first gap below is wider than README.md said.

**Tried**
- 47,000 small random visits, half of which got a pack, against a separately written exhaustive planner. Climbs, minutes, step counts, starts, breaks, deferrals, refusals and bags all agreed. They included level needs, circles of states and levels below 0 m.
- 15,000 larger ones with up to 12 states and 16 tasks, of which 448 were cut short. None panicked, broke a safety rule or had preparation that could be struck out.
- The edges of heights, quantities, windows and breaks, Norwegian and invisible characters, a byte-order mark and CR LF.
- Pipes, a file given twice or cut short, a pack fed back in, an input reached through links in the `--out` folder, four runs saving at once, and printing to a full disk. No input was replaced.

**For the owner to decide,** worst first

1. **A plain task that isolates, test-runs and isolates again is refused, and no turbine in the run gets a pack.** You accepted the search's budget "with the limits that README.md gives". Those said that switching sixteen states still gives a pack, and that refusal had been seen with forty that need each other. Is the budget still enough?

       { for i in $(seq 16); do
           printf 'state B%s open\n  at Nacelle\n  needs turbine stopped\n' $i
           printf '  enter Open it\n  undo Close it\n'
         done
         printf 'task Service the converter\n  at Nacelle\n'
         echo '  step Work';      seq -f '    needs B%g open' 16
         echo '  step Test run';  echo '    needs turbine running'
         echo '  step Retighten'; seq -f '    needs B%g open' 16
         printf 'visit V\n  task Service the converter\n'
       } > tmp/breakers.txt
       tmp/main examples/library.txt tmp/breakers.txt

   The right answer is 73 steps and 280 m: the pack that fifteen breakers get, with one more breaker. The program exits 1 with "no way to prepare for 'Service the converter' was found in a long search: see whether its states' needs contradict each other". None do. Twelve breakers are refused too, if they're spread over Nacelle, Tower base, Yaw deck and Hub, with the test run at Tower base.
2. **Work that fits can be deferred, or its musts refused.** One visit of 16 tasks, each of one to three steps on the example's states, fits 06:00-15:22 with 434.5 m of climbing. Listed in reverse, it climbs 473 m and defers a task as "26 min over". As musts, it's refused with "don't fit in the window: 26 min over", and no word that the search was cut short. It's rare: reversing the list changed the climb or the hours of 3 in 1,500 such visits, of 6 to 16 tasks. Should a deferral or a refusal say when it isn't sure?
3. **A break can fall between stopping the turbine and padlocking its switch.** With the example library, give a visit `window 08:30-15:00`, `break 30 min by 08:36` and `task Sample the gear oil`. With `break 30 min by 11:40`, HT-11's crew eats with the brake pads out. Both follow the ticket. Should a planner be able to keep two steps together?
4. **An old pack looks like a new one.** Save the example with `--out`, shorten HT-11's window to end at 09:00, and save again. That's refused, but the folder still has an undated pack that says "leave at 12:59, with 1 min to spare".
5. **Many short tasks are slow in an ordinary window.** With copies of the example's tasks at 5 minutes a step, and a break, one turbine took 29 s for 44 tasks in 8 hours, and 100 s for 66 in 12 hours. README.md's slow case has 110 tasks and 24 hours.
