# workpack

Technicians get only a few hours on an offshore wind turbine. This command merges the maintenance tasks that are due on a turbine into one *work pack*, which has a numbered checklist and a list for each lifting bag. The tasks share their preparation and restoration, with as little climbing as the program can find. If the visit has fixed hours, the pack also times each step, places any meal break, and defers the tasks that don't fit.

## A first pack

A planner describes the work in plain text. In [examples/first.txt](examples/first.txt), two tasks both need the turbine to be stopped:

```
level Tower base: 4 m
level Nacelle: 96 m
tool wrench
consumable rag

state turbine stopped
  opposite turbine running
  at Tower base
  enter Stop the turbine
  undo Restart the turbine

task Change the oil filter
  at Nacelle
  needs turbine stopped
  step Replace the filter element
    uses wrench
    uses rag: 4

task Sample the oil
  at Nacelle
  needs turbine stopped
  step Draw a sample
    uses wrench
    uses rag

visit HT-01
  task Change the oil filter
  task Sample the oil
```

Build the program, which writes tmp/main, and run it on that file:

```
stet build
tmp/main examples/first.txt
```

It prints this pack. The turbine is stopped only once, the rags are added up, and one wrench does for both tasks.

```
WORK PACK: HT-01
4 steps, with 96 m of climbing (the least possible)
  - Change the oil filter
  - Sample the oil

LIFTING BAGS

Bag 1: lift to Nacelle (96 m)
  [ ] 1 x wrench
  [ ] 5 x rag

CHECKLIST

Climb 4 m to Tower base (4 m)
  Prepare: turbine stopped
    1. [ ] Stop the turbine

Climb 92 m to Nacelle (96 m)
  Task: Change the oil filter
    2. [ ] Replace the filter element
           Needs: turbine stopped
           Uses: 1 x wrench, 4 x rag
  Task: Sample the oil
    3. [ ] Draw a sample
           Needs: turbine stopped
           Uses: 1 x wrench, 1 x rag

Descend 92 m to Tower base (4 m)
  Restore: turbine running
    4. [ ] Restart the turbine

Descend 4 m to the boarding level (0 m) and leave
```

## Running it

Give the command one or more files. It's usual to keep a library of tasks in one, and the week's visits in another. It prints a pack for each visit, or with `--out` it saves each one in a folder, as packs/HT-03.txt and so on.

```
tmp/main examples/library.txt examples/visits.txt
tmp/main examples/library.txt examples/visits.txt --out packs
```

Of those packs, [HT-03](test/packs/HT-03.txt) has two tasks, [HT-07](test/packs/HT-07.txt) has all eleven of the library's, and [HT-11](test/packs/HT-11.txt) has those of the eleven that fit its hours.

The exit code is 1 for a mistake in the files, a task that can't be planned or a window that's too short, and then no pack is written. It's 2 for a wrong option, or a file that can't be read or saved.

## Describing the work

The files are UTF-8 text, and are read as one, in any order. A line belongs to the one that it's indented under. The files declare the *levels* of the tower, the tools and consumables, the *states* that work may need, the *tasks*, and the *visits* that say which tasks are due on a turbine.

```
# A line that begins with # is a comment.
level Tower base: 4 m
level Nacelle: 96 m

tool padlock
tool grease gun
consumable bearing grease: kg
consumable rag

state turbine stopped
  opposite turbine running
  at Tower base
  enter Stop the turbine
  undo Restart the turbine

state rotor locked
  opposite rotor free
  at Nacelle
  needs turbine stopped
  keeps padlock
  enter Insert the lock pin and padlock it
  undo Withdraw the lock pin

task Grease the main bearing
  at Nacelle
  needs turbine stopped
  step Clean the seals
    needs rotor locked
    uses rag: 2
  step Grease the bearing while the rotor idles
    needs rotor free
    uses grease gun
    uses bearing grease: 2.4 kg

visit HT-03
  task Grease the main bearing
```

A comment needs its own line. In a turbine's name, every `#` has to be followed directly by a digit, 0 to 9, so `visit WTG #3` is accepted and `visit HT-03 # urgent` is refused. Within any other line, a `#` is part of the text.

A task has `step` lines, and a state has `enter` and `undo` lines, which are steps too. There may be several of each, and they keep their order.

| Line | Under a step | Under a task or a state |
|-|-|-|
| `at LEVEL` | Where the step is done | Where its steps are done, unless they say otherwise |
| `needs STATE` | In force for that step | In force without a break, from its first step to its last |
| `uses ITEM: N` | A tool in hand, or a consumable that's used up | A tool in hand at each of its steps |
| `keeps TOOL: N` | | A tool that's tied up from its first step to its last, on top of any in hand |

A state's last step is its last `undo`. To need a state to be undone, write `needs not STATE`, or use its `opposite` name. That may be the natural one, as `not locked` is for `locked`, and `running` for `not running`. A name that could mean two states, or one state both ways round, is refused. A tool, or a consumable with no unit, takes a whole number, and `: N` may be left out for one.

A level may have any number of `needs` lines, and nothing else:

```
level Hub: 97.5 m
  needs hub hatch open
```

Every step on that level has those needs, as if they were written under the step, after its own. That goes for `enter` and `undo` steps too. Passing a level's height on the way to another needs nothing.

A state may not have a step on a level whose `needs` lines name that state, either way round, since the crew would be closing the hatch from inside. That's a mistake in the files, even if no visit uses the state.

## Fitting a visit into its hours

A visit's `window` says when the crew boards, and when it has to have left. The program then needs to know how long the steps take and how fast the crew climbs. This example is a whole file:

```
level Nacelle: 96 m
ascent 10 s/m
descent 6 s/m

task Replace the pads
  at Nacelle
  step Remove the worn pads
    takes 20 min
  step Fit the new pads
    takes 30 min

task Sample the oil
  at Nacelle
  step Draw a sample
    takes 15 min

visit HT-03
  window 08:30-10:00
  ascent 12 s/m
  must Replace the pads
  task Sample the oil
```

Both tasks together would take too long, so the pack begins like this:

```
WORK PACK: HT-03
2 steps, with 96 m of climbing (the least possible)
Board at 08:30, leave at 09:49, with 11 min to spare
  - Replace the pads

DEFERRED
  - Sample the oil (4 min over)
```

These are the lines about time:

| Line | Where | What it says |
|-|-|-|
| `takes N min` | Under a `step`, `enter` or `undo` | Whole minutes, from 1 to 1440 |
| `ascent N s/m`, `descent N s/m` | Alone, for all visits, or under a visit, to override that one pace | Whole seconds per metre, from 1 to 600 |
| `window HH:MM-HH:MM` | Under a visit | Its hours, within 00:00 to 23:59, ending after they begin |
| `must TASK` | Under a visit | The same as `task`, but it may not be deferred |
| `break N min by HH:MM` | Once, under a visit that has a window | A meal break of 1 to 1440 whole minutes, and the time by which it begins, from the window's opening to its end, both included |

A visit with a window needs both paces, and `takes` on every step of its tasks and of every state. In a visit with none, a `break` is refused, and the other lines change nothing.

The crew boards at 0 m as the window opens, stops only for its break, and leaves from 0 m. Time is kept exactly, and rounded up to the minute when it's printed. The best order has the fewest metres upward, then the fewest minutes if the visit has a window, and then the fewest preparation and restoration steps. Tasks *fit* if their best order, with any break that it calls for, leaves by the window's end. List them most urgent first, since they're chosen like this:

1. If they all fit, they're all done.
2. Otherwise the `must` tasks are taken. If those don't fit, the visit is refused with "N min over".
3. Going down the list, each task is taken if it fits with those taken so far. That's repeated until a pass takes none, and the rest are deferred.
4. If none was taken, the visit is refused with "no task fits".

An impossible task is refused before any of that, and is never deferred. Under DEFERRED, the pack says how late the crew would leave if it did that task as well as its whole checklist.

## The meal break

A `break` line says how long the crew stops to eat, and by when. Put this visit in place of the one in the last example:

```
visit HT-03
  window 11:00-15:00
  break 30 min by 12:00
  must Replace the pads
  task Sample the oil
```

Both tasks now fit, and the checklist has the break between two steps:

```
Climb 96 m to Nacelle (96 m)
  Task: Replace the pads
    1. [ ] Remove the worn pads
           Start: 11:16, for 20 min

Break at 11:36, for 30 min
  Task: Replace the pads
    2. [ ] Fit the new pads
           Start: 12:06, for 30 min
  Task: Sample the oil
    3. [ ] Draw a sample
           Start: 12:36, for 15 min

Descend 96 m to the boarding level (0 m) and leave
```

A crew that would leave at or before the break's time without a break takes none, and eats on the boat. Otherwise they take it where they stand, straight after the last step that ends at or before that time, or on boarding if no step does. That goes by the exact times, and not the printed ones.

The break needs no states or tools, isn't numbered or counted as a step, and has no say in which order is best. Every later start moves by its minutes, and so does the leaving time, so it can cause a task to be deferred or a visit to be refused.

## Limits on large visits

The program searches for the best order, and each search has a fixed budget. It stops once it has tried 40 million moves divided by the number of steps in its tasks and their states. A pack from a search that was cut short passes the same safety check as any other, and says what it isn't sure of.

### If a pack says "the least that was found"

A pack says "the least possible" if every shorter climb was ruled out, as it is for the library's eleven tasks. Otherwise it says "the least that was found". That happens from about thirty tasks like the library's, or from five to eight that often change levels and states.

Such a pack climbs no more than the first and second halves of its task list would as two visits. But it can still have needless climbs, and listing the tasks in another order may give a better one. It never has preparation or restoration that could be struck out, leaving the other steps safe in the same order.

### If an overrun is "by the best order found"

With a window, each set of tasks that's tried has that same budget, and the best order found counts. So from those sizes on, a task may be deferred, or the musts refused, although a better order would have fitted. Wherever an order with fewer metres, or as many metres and fewer minutes, hasn't been ruled out, the deferral or the refusal says so:

```
  - T1 (23 min over, by the best order found)
```

"No task fits in the window" has that ending if any task's overrun is unsure. Without it, the tasks' best order really overruns, by just any minutes given. "The least possible" speaks only of the climb, and a search can be sure of that before it's sure of the minutes. A pack's own times are right either way.

### If a task is refused with "it may be possible"

If the budget runs out on a single task before any way is found, a second search with the same budget looks for any safe order, which may climb far more than it has to. If that runs out too, the task is refused with "it may be possible", and no pack is written. That has been seen with forty breakers that are opened twice, where each needs the one before it or each step needs one more of them. "Can't be done" is only said of a task that's impossible.

Five or more states that are alike count as one in a search, so a task with forty breakers on one to four levels is searched in full. States are alike if their steps are on the same levels and have the same needs, and the visit only ever needs them together. Their words, times and tools may differ.

### How long it takes

A search that's cut short takes some seconds, and choosing what fits a window takes at least one search for each listed task.

| Visit | Time |
|-|-|
| The library's eleven tasks, with no window or in HT-11's | Under a tenth of a second |
| Ten copies of those tasks, in the same window | About 10 s |
| The same in a window of 24 hours, where 36 of the 110 fit and the later searches are all cut short | Nearly 3 minutes |
| Copies of those tasks at 5 minutes a step, with a break | About 30 s for 44 in 8 hours, and 100 s for 66 in 12 hours |
| A task with forty breakers on one to four levels, alone | Under a second |
| That task among HT-11's, in a window | Under 10 s |
| That task with forty others that each need a different one of its breakers, so that none are alike | About 5 s with no window, and up to 3 minutes with one |

## What's proved, and what's only tested

Stet's compiler proves the claims that are written in the code, for every input. A proof here covers every run that gives an answer. It's only tested that valid files are accepted, and that a possible visit gets a pack. Each part below is proved by itself, so it's also only tested that the command joins them rightly, and gives each turbine's pack its own plan and deferred tasks.

### The safety of the checklist

The search isn't proved, but its answer is checked on every run, and no checklist is written unless it passes. These things are proved of any checklist that passes:

- Every step has its required states in force, and no state changes under a task or another state that needs it throughout. So with the library, the hub hatch is never open unless the rotor is locked.
- A level's needs are in force when each step on it begins, and when that step is done.
- Two tasks that need opposite states never interleave. They count as opposite exactly when one relies on a state being entered and the other on its being undone, whether directly, through its steps' levels or through what entered states need throughout. The needs of a single `enter` or `undo` step, or of its level, don't count.
- Each step of the tasks that are taken occurs once and in order, no other task's does, and every state is undone by the end.

It's only tested that other tasks do interleave where that saves a climb.

### Reading the files

It's proved that every task and state has its `step`, `enter` and `undo` lines in their order, each on a declared level. Tasks, states, steps and levels have as many needs as they have `needs` lines. Every visit has its turbine's name, in which a digit follows every `#`, and as many tasks and musts as it lists. It has a window or a break exactly when it has that line, and never has two breaks, or a break with no window.

It's checked on every run that only tools are kept, and that a state has steps both to enter and to undo it. An item with no unit is checked to come in whole numbers, both as it's read and as it's packed.

The rest is only tested. That includes how a file is split into nested lines, which level, state or task a line names, whether a need is for its state entered or undone, and which tasks are the musts. It includes all heights, times, paces, tools and consumables. It also includes refusing a misplaced line, a missing time or pace, or a state's step on a level that names it.

### The order and the climb

It's proved that the checklist is for the descriptions and the tasks that were given, and that the metres counted are that checklist's climb, from 0 m and back.

It's only tested that the climb is the least possible when it's called so, and that with a window the order has the fewest minutes for its climb. It's also only tested that no preparation could be struck out, that merging tasks adds no climbing, and that a task which is called impossible really is.

### The times and the break

It's proved that each step's start and the leaving time are the exact sum of the steps, travel and any break before them, at the window's paces, rounded up to the minute. The crew gets a break exactly when the visit has one and they would otherwise leave after its time. It has its full length, and comes straight after the last step that ends by that time, or else on boarding. So it begins in time, and interrupts no step or climb.

It's only tested that a break changes neither the order of the steps nor the bags, and that times don't affect a visit with no window.

### The choice of tasks

It's proved that the crew is back at 0 m by the window's end, by the exact time and with any break. Every `must` is on the checklist. Each listed task is either on it or deferred, both lists keep the visit's order, and no task is deferred without a window. For each deferred task, some safe order of it and the checklist's tasks is late by just the minutes given.

It's only tested that this order is their best unless it's called "the best order found", and the same goes for a refusal. It's also only tested that more urgent tasks are taken first, that nothing is prepared for a deferred task, and that a visit is refused just when it should be.

### The bags

It's proved that the bags have each item that the checklist needs once, and nothing else. It's in the bag for the only level where it's needed, or else in the one that stays with the crew. No bag is empty, and no two go to the same place. A consumable's quantity is its sum over the steps. A tool's is enough at every step, and is all needed at some step.

The order of the bags, and of what's in them, is only tested.

### The printed pack

It's proved that a pack begins with the turbine's name and gives the climb, with "the least that was found" unless the search marked it as the least possible. It has each deferred task with its minutes, and with "by the best order found" unless the search marked that order as the best. It has every bag, with a line for each of its items. It has all the checklist's steps, numbered and in order, and a line at the break's place among them.

The rest is only tested. That includes what the lines for items and the break say, and how heights are written. It includes the line of hours, the list of tasks, the lines about travel and the way out, the heading above a step, and the details under it, such as its start and its needs. It's also only tested that nothing is printed twice, and that nothing extra is.

### Saving and failing

It's proved that no pack is saved until planning is over, and that none is saved if a visit couldn't be planned or fitted. If planning, saving or printing fails, so does the run.

It's only tested that a failure then gives a message and the right exit code, and that no input is replaced.

### How the rest is tested

The least climb and the fewest minutes are compared with an exhaustive search, on thousands of small visits and on every pair of the library's tasks. So is the choice of tasks, on a thousand random windows, each with a break and without. Printed times are followed with a stopwatch. Striking out is checked by trying every subset of a checklist's steps. Random visits are written as files and read back. Their printed packs are read as a crew would read them, and compared with the checklist and with a separate count of what the crew needs.

## Changing the program

[NOTES.md](NOTES.md) has the rules that must always hold, and the finer ones that this page leaves out. A change has to pass `stet prove --thorough` and `stet test --thorough --scripts`. A visit goes through the modules of src/ in this order:

1. `outline` splits the files into nested lines, and `reader` turns those into a `catalog`.
2. `fitting` chooses the tasks, and asks `planner` to plan each set that it tries.
3. `planner` has `twins` group the states that are alike, makes a `puzzle` for `search` to solve, and has `tidy` improve the route. `ranking` says how good an order is, and how sure that is.
4. `checklist` checks that the route is safe, and `timing` puts times on it.
5. `packing` fills the bags and `pack` writes the text. `verdicts` words how the search came out.

A module's tests are beside it, and src/end_to_end/ runs the whole command, with a file for each subject. The exhaustive search is in src/model.tests, and the random visits are in src/samples.tests. The folder test/ has the longer sites, the packs that are expected, and scripts that run the built program on large visits.
