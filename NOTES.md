# Notes

## Open questions
None.

## Rules that must always hold
1. I'm never told to do a step unless the states that it needs are in force.
2. A state is never changed under a task, or another state, that still relies on it.
3. Of two tasks that need opposite states, even if only through a level, one is finished before the other begins.
4. Every step of every task that's due, and isn't deferred, is on my checklist once, in its order, and I leave the turbine as I found it.
5. I never run short: the bags hold the sum of each consumable, and of each tool the most that's needed at once, and no more.
6. I'm not sent on a climb that a better order would have saved. If the program can't be sure of that, the pack says so.
7. I'm never told to change states and change them back if they could all have been left alone, however short the search.
8. I'm never told to do any step on a level unless that level's needs are in force, both when the step begins and when it's done.
9. I'm never told to pack or use a fraction of an item that has no unit.
10. By my pack's times, I'm back at 0 m by the window's end, with every `must` task done and everything restored.
11. Each listed task is wholly on my checklist, or else is named as deferred, doesn't fit with the rest, and has nothing prepared or packed for it.
12. If my visit has no window, then `takes`, the paces and `must` make no difference to my pack.
13. If my visit has a `break` and I'm still on the turbine after its time, my checklist has exactly one break, of its full length, which begins by that time and interrupts no step or climb.
14. If my visit has no `break`, my pack has none, and no time is allowed for one.
15. If I'm told that work doesn't fit, without "by the best order found", then its best order really overruns, by just any minutes given.

## Other rules
- The order with the fewest metres upward wins, from 0 m and back, then the one with the fewest minutes if the visit has a window, and then the one with the fewest preparation and restoration steps. The fewest metres win even where more climbing would save time, and with it a task. Tools break no ties.
- Tasks fit if the best order that's found for them leaves by the window's end. They're always planned in the visit's order, whichever was taken first, so a window that's longer by a deferred task's minutes fits a visit of just that task and the checklist's.
- An overrun is sure or not by the search of just the tasks that it's about. So the musts' overrun can be sure although the search of all the visit's tasks was cut short.
- A break counts against the window, so it can defer a task or refuse a visit, and is never shortened or dropped to make one fit. Each set of tasks that's tried has the break just if it would keep the crew past the break's time, so "N min over" may include a break that the checklist doesn't have.
- A break may fall on any level, and partway through a task or through entering or undoing a state. Nothing is restored for it.
- Each printed time is the exact one rounded up, and so is "N min over". A step's start, its minutes and the travel after it may therefore add up to under a minute more than the next printed time.
- Minutes and paces are plain digits, a space and the unit, so `15min`, `15.0 min` and `+15 min` are refused. A window has two digits in each place, a plain hyphen and no spaces. A break's time has two digits in each place too, and a break may be longer than what's left of the window after that time.
- A `takes` or a pace is checked even if no window uses it. All the files together are one place, so only one of them may give each pace for all visits.
- If a window lacks several things, a missing pace is reported first, and then the first step in the files that has no `takes`.
- No state is entered on arrival, and "restored" means that again.
- One crew does one step at a time, which is what "at once" means for a tool.
- Tasks that don't need opposite states may interleave, and so may the steps that enter or undo a state. A state that's partway counts as neither entered nor undone.
- Two tasks need opposite states if any of their steps do, even through a state: one that needs the hub hatch open, which needs the rotor locked, is opposite to one that needs the rotor free. What only a state's `enter` or `undo` step needs doesn't count, and nor does what that step's level needs.
- States that are declared separately are independent, whatever their names suggest, unless one `needs` the other or `needs not` it.
- A state that's entered twice uses its consumables twice.
- Bags go by destination, with no weights. Each item is in one bag: that of the only level where it's needed, or else the bag that stays with the crew. A tool that a task or a state keeps is needed on every level where that has a step.
- A consumable's quantity has to be in its declared unit, and nothing is converted. If a task and its step both use a tool, the larger number counts.
- Quantities run from 0.001 to 1,000,000, and heights from -1000 to 1000 m in whole centimetres. A decimal comma is refused, since 1,000 could mean two things. `1e3` is a thousand, `+2` is two and `1.000` is one.
- Lines end with LF or CR LF. Any other line break inside a line or a comment is refused, since a need could be hidden after it. Only spaces and tabs may indent a line.
- Names ignore case, the kind of space between words and invisible characters such as a soft hyphen, and have to be declared once. A turbine has one visit in a run, and a visit lists a task once. A turbine's name has no slash.
- A task is only tested for being possible when a visit has it.
- `--out` replaces a turbine's earlier pack, but never an input, and leaves the folder's other files alone. If a save fails, the packs before it stay saved. After that or a refusal, the folder may still have packs from an earlier run.
- Packs have no date, so that the same files always give the same packs.
