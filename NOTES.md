# Notes

## Rules that must always hold
These are in a technician's words.

1. I'm never told to do a step unless the states that it needs are in force. Those that its level needs are still in force when it's done.
2. A state is never changed under a task, or another state, that still relies on it.
3. Of two tasks that need opposite states, even if only through a level, one is finished before the other begins.
4. Each listed task has every step on my checklist, once and in its order. Or else it's named as deferred, isn't a `must`, doesn't fit with the rest, and has nothing prepared or packed for it.
5. I leave the turbine as I found it, and by my pack's times I'm back at 0 m by the window's end.
6. I never run short: the bags hold the sum of each consumable, and of each tool the most that's needed at once, and no more. I'm never told to pack or use a fraction of an item that has no unit.
7. I'm never told to change states and change them back if they could all have been left alone, however short the search.
8. My checklist has a break just if my visit has a `break` and I'm still on the turbine after its time. There's then exactly one, of its full length, which begins by that time and interrupts no step or climb.
9. I'm told whenever a better order may have been missed. Without "the least that was found", no order climbs less. Without "by the best order found", work that's said not to fit really overruns in its best order, by just any minutes given.

## Other rules
These are the rules that neither SPEC.md nor README.md gives.

### Reading the files
- Lines end with LF or CR LF. Any other line break inside a line or a comment is refused, since a need could be hidden after it. Only spaces and tabs may indent a line.
- Names ignore case, the kind of space between words and invisible characters such as a soft hyphen, and have to be declared once. A turbine has one visit in a run, and a visit lists a task once. A turbine's name has no slash.
- Quantities run from 0.001 to 1,000,000, and heights from -1000 to 1000 m in whole centimetres. A decimal comma is refused, since 1,000 could mean two things. `1e3` is a thousand, `+2` is two and `1.000` is one.
- A consumable's quantity has to be in its declared unit, and nothing is converted.
- Minutes and paces are plain digits, a space and the unit, so `15min`, `15.0 min` and `+15 min` are refused. A window's times and a break's have two digits in each place, and a window has a plain hyphen and no spaces.
- A `takes` or a pace is checked even if no window uses it. All the files together are one place, so only one of them may give each pace for all visits.
- If a window lacks several things, a missing pace is reported first, and then the first step in the files that has no `takes`.

### States and the order of steps
- No state is entered on arrival, and "restored" means that again.
- States that are declared separately are independent, whatever their names suggest, unless one `needs` the other or `needs not` it.
- The steps that enter or undo a state may interleave with others. A state that's partway counts as neither entered nor undone.
- The fewest metres win even where more climbing would save time, and with it a task. Tools break no ties.
- A task is only tested for being possible when a visit has it.

### Windows and breaks
- Tasks are always planned in the visit's order, whichever was taken first. So a window that's longer by a deferred task's minutes fits a visit of just that task and the checklist's.
- An overrun is sure or not by the search of just the tasks that it's about. So the musts' overrun can be sure although the search of all the visit's tasks was cut short.
- "N min over" is rounded up, as each printed time is. A step's start, its minutes and the travel after it may add up to under a minute more than the next printed time.
- A break is never shortened or dropped to make a task fit, and may be longer than what's left of the window after its time. Each set of tasks that's tried has the break just if it would keep the crew past that time, so "N min over" may include a break that the checklist doesn't have.
- A break may fall on any level, and partway through a task or through entering or undoing a state. Nothing is restored for it.

### Bags
- One crew does one step at a time, which is what "at once" means for a tool. If a task and its step both use a tool, the larger number counts.
- A state that's entered twice uses its consumables twice.
- Bags have no weights. A tool that a task or a state keeps is needed on every level where that has a step.

### Saving
- `--out` replaces a turbine's earlier pack, but never an input, and leaves the folder's other files alone. If a save fails, the packs before it stay saved. After that or a refusal, the folder may still have packs from an earlier run.
- Packs have no date, so that the same files always give the same packs.
