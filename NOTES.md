# Notes

## Open questions
- **What is a minimum of climbs?** We take it as the fewest metres climbed upward, from 0 m and back. Among equal climbs, the fewest preparation and restoration steps win.
- **How is a turbine found?** We assume that no state is entered on arrival, and "restored" means that again.
- **What divides one lifting bag from another?** The spec gives no weights, so bags go by destination, and nothing checks a bag's safe working load.
- **Does the work fit in the few hours?** The spec gives no durations, so nothing checks that.
- **Does the crew split up?** We assume that it stays together and does one step at a time, which is what "at once" means for a tool.

## Rules that must always hold
1. I'm never told to do a step unless the states that it needs are in force.
2. A state is never changed under a task, or another state, that still relies on it.
3. Of two tasks that need opposite states, one is finished before the other begins.
4. Every step of every task that's due is on my checklist once, in its order, and I leave the turbine as I found it.
5. I never run short: the bags hold the sum of each consumable, and of each tool the most that's needed at once, and no more.
6. I'm not sent on a climb that a better order would have saved. If the program can't be sure of that, the pack says so.
