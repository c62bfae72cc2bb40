# workpack

Merges the maintenance tasks that are due on a wind turbine into one numbered checklist, with shared preparation and restoration, as little climbing as it can find, and lists for the lifting bags. If the visit has a window, it times each step, places any meal break, and defers the tasks that don't fit.

    stet build                                                     # writes tmp/main
    tmp/main examples/library.txt examples/visits.txt              # prints each turbine's pack
    tmp/main examples/library.txt examples/visits.txt --out packs  # saves packs/HT-03.txt, and so on

[test/packs/HT-03.txt](test/packs/HT-03.txt) is a finished pack, and [test/packs/HT-11.txt](test/packs/HT-11.txt) is one with a window. The exit code is 1 for a mistake in the files, a task that can't be planned or a window that's too short, and then no pack is written. It's 2 for a wrong option, or a file that can't be read or saved.

## Describing the work

The files are UTF-8 text, and are read as one, in any order. A line belongs to the one that it's indented under.

    # A line that begins with # is a comment.
    level Tower base: 4 m
    level Nacelle: 96 m

    tool padlock
    tool grease gun
    consumable bearing grease: kg
    consumable rag

    state turbine stopped
      opposite turbine running
      at Tower base
      enter Stop the turbine
      undo Restart the turbine

    state rotor locked
      opposite rotor free
      at Nacelle
      needs turbine stopped
      keeps padlock
      enter Insert the lock pin and padlock it
      undo Withdraw the lock pin

    task Grease the main bearing
      at Nacelle
      needs turbine stopped
      step Clean the seals
        needs rotor locked
        uses rag: 2
      step Grease the bearing while the rotor idles
        needs rotor free
        uses grease gun
        uses bearing grease: 2.4 kg

    visit HT-03
      task Grease the main bearing

A comment needs its own line. In a turbine's name, every `#` has to be followed directly by a digit, 0 to 9, so `visit WTG #3` is accepted and `visit HT-03 # urgent` is refused. Within any other line, a `#` is part of the text.

A task has `step` lines, and a state has `enter` and `undo` lines, which are steps too. There may be several of each, and they keep their order.

| Line | Under a step | Under a task or a state |
|-|-|-|
| `at LEVEL` | Where the step is done | Where its steps are done, unless they say otherwise |
| `needs STATE` | In force for that step | In force without a break, from its first step to its last |
| `uses ITEM: N` | A tool in hand, or a consumable that's used up | A tool in hand at each of its steps |
| `keeps TOOL: N` | | A tool that's tied up from its first step to its last, on top of any in hand |

A state's last step is its last `undo`. To need a state to be undone, write `needs not STATE`, or use its `opposite` name. That may be the natural one, as `not locked` is for `locked`, and `running` for `not running`. A name that could mean two states, or one state both ways round, is refused. A tool, or a consumable with no unit, takes a whole number, and `: N` may be left out for one.

A level may have any number of `needs` lines, and nothing else:

    level Hub: 97.5 m
      needs hub hatch open

Every step on that level has those needs, as if they were written under the step, after its own. That goes for `enter` and `undo` steps too. Passing a level's height on the way to another needs nothing.

A state may not have a step on a level whose `needs` lines name that state, either way round, since the crew would be closing the hatch from inside. That's a mistake in the files, even if no visit uses the state.

## Fitting a visit into its hours

    ascent 10 s/m
    descent 6 s/m

    task Sample the oil
      at Nacelle
      step Draw a sample
        takes 15 min

    visit HT-03
      window 08:30-13:00
      ascent 12 s/m
      must Replace the pads
      task Sample the oil

| Line | Where | What it says |
|-|-|-|
| `takes N min` | Under a `step`, `enter` or `undo` | Whole minutes, from 1 to 1440 |
| `ascent N s/m`, `descent N s/m` | Alone, for all visits, or under a visit, to override that one pace | Whole seconds per metre, from 1 to 600 |
| `window HH:MM-HH:MM` | Under a visit | Its hours, within 00:00 to 23:59, ending after they begin |
| `must TASK` | Under a visit | The same as `task`, but it may not be deferred |
| `break N min by HH:MM` | Once, under a visit that has a window | A meal break of 1 to 1440 whole minutes, and the time by which it begins, from the window's opening to its end, both included |

A visit with a window needs both paces, and `takes` on every step of its tasks and of every state. In a visit with none, a `break` is refused, and the other lines change nothing.

The crew boards at 0 m as the window opens, stops only for its break, and leaves from 0 m. Time is kept exactly, and rounded up to the minute when it's printed. The best order has the fewest metres upward, then the fewest minutes, and then the fewest preparation and restoration steps. Tasks *fit* if their best order, with any break that it calls for, leaves by the window's end. List them most urgent first, since they're chosen like this:

1. If they all fit, they're all done.
2. Otherwise the `must` tasks are taken. If those don't fit, the visit is refused with "N min over".
3. Going down the list, each task is taken if it fits with those taken so far. That's repeated until a pass takes none, and the rest are deferred.
4. If none was taken, the visit is refused with "no task fits".

An impossible task is refused before any of that, and is never deferred. Under DEFERRED, the pack says how late the crew would leave if it did that task as well as its whole checklist.

## The meal break

    visit HT-03
      window 08:30-15:00
      break 30 min by 12:00
      task Replace the pads

A crew that would leave at or before that time without a break takes none, and eats on the boat. Otherwise they take it where they stand, straight after the last step that ends at or before that time, or on boarding if no step does. That goes by the exact times, and not the printed ones.

    Break at 11:34, for 30 min
      Task: Replace the pads
        12. [ ] Fit the new pads

The break needs no states or tools, isn't numbered or counted as a step, and has no say in which order is best. Every later start moves by its minutes, and so does the leaving time, so it can cause a task to be deferred or a visit to be refused.

## What's proved, and what's tested

A proof here covers every run that gives an answer. That valid files are accepted, and that a possible visit gets a pack, is only tested. Each part below is proved by itself. That the command joins them rightly, so that each turbine's pack has its own plan and deferred tasks, is only tested too.

**Checked on every run.** The search isn't proved, but no checklist is written unless it passes a check, and it's proved that in one that passes:
- Every step has its required states in force, and no state changes under a task or another state that needs it throughout. So in the example, the hub hatch is never open unless the rotor is locked.
- A level's needs are in force when each step on it begins, and when that step is done.
- Two tasks that need opposite states never interleave, even if they only clash through a level, or through states that need other states. The needs of a single `enter` or `undo` step, or of its level, don't make tasks clash.
- Each step of the tasks that are taken occurs once and in order, no other task's does, and every state is undone by the end.

It's also checked, as the files are read, that only tools are kept, and that a state has steps both to enter and to undo it. That an item with no unit comes in whole numbers is checked then, and again as the bags are packed.

**Proved, and where each proof stops.**

| Part | Proved | Only tested |
|-|-|-|
| Reading | Every task and state has its `step`, `enter` and `undo` lines in their order, each on a declared level. Tasks, states, steps and levels have as many needs as they have `needs` lines. Every visit has its turbine's name, in which a digit follows every `#`, and as many tasks and musts as it lists. It has a window or a break exactly when it has that line. No visit has two breaks, or a break with no window. | Splitting a file into nested lines. Which level, state or task a line names, whether a need is for its state entered or undone, and which tasks are the musts. All heights, times, paces, tools and consumables. Refusing a misplaced line, a missing time or pace, or a state's step on a level that names it |
| Opposite tasks | Two tasks count as opposite exactly when one relies on a state being entered and the other on its being undone, directly, through its steps' levels or through what entered states need throughout. | That other tasks do interleave where it saves a climb |
| The plan | Its checklist is for the descriptions and the tasks that it was given. Its climb is that checklist's, from 0 m and back. | That the climb is the least possible when it's called so, that no preparation could be struck out, that merging tasks adds no climbing, and that a task which is called impossible is |
| The times | Each step's start and the leaving time are the exact sum of the steps, travel and any break before them, at the window's paces, rounded up to the minute. | That the order has the fewest minutes for its climb, and that times don't affect a visit with no window |
| The break | The plan has one exactly when the visit does and the crew would otherwise leave after its time. It has its full length, and comes straight after the last step that ends by that time, or else on boarding. So it begins in time, and interrupts no step or climb. | That it has no say in the order of steps, and that a visit with no `break` has the same pack as before there were breaks |
| The choice | By the exact time, with any break, the crew is back at 0 m by the window's end. Every `must` is on the checklist. Each listed task is either on it or deferred, both in the visit's order, and none is deferred without a window. For each deferred task, some safe order of it and the checklist's tasks is late by just the minutes given. | That this order is their best unless it's called "the best order found", and likewise for a refusal. That more urgent tasks are taken first, that nothing is prepared for a deferred task, and when a visit is refused |
| The bags | They have each item that the checklist needs once, and nothing else. It's in the bag for the only level where it's needed, or else with the crew. No bag is empty, and no two go to the same place. A consumable's quantity is its sum over the steps. A tool's is enough at every step, and is all needed at some step. | The order of the bags, and of what's in them |
| The printed pack | It begins with the turbine's name, and has the plan's climb, with "the least that was found" unless the plan is marked as the least possible. It has each deferred task with its minutes, and "by the best order found" unless they're marked as sure. It has every bag with a line for each of its items. It has all the checklist's steps, numbered and in order, and a line at the break's place among them. | What the lines for items and the break say, and how heights are written. The line of hours, the list of tasks, and the lines about travel, including the way out. The heading above a step and the details under it, including its start and its needs. That nothing is printed twice, and nothing extra |
| The command | No pack is saved until planning is over, and none is saved if a visit couldn't be planned or fitted. A plan, a save or a print that fails is passed on as the run's failure. | That a failure then gives a message and the right exit code, and that no input is replaced |

**How the rest is tested.** The least climb and the fewest minutes are compared with an exhaustive search, on thousands of small visits and on every pair of the example's tasks. So is the choice of tasks, on a thousand random windows, each with a break and without. Printed times are followed with a stopwatch. Striking out is checked by trying every subset of a checklist's steps. Random visits are written as files and read back. Their printed packs are read as a crew would read them, and compared with the checklist and with a separate count of what the crew needs.

Each search has a fixed budget: it stops once it has tried 40 million moves divided by the number of steps in its tasks and their states. A pack says "the least possible" if every shorter climb was ruled out, as it is for the example's eleven tasks in under a tenth of a second. Otherwise it says "the least that was found", and takes some seconds. That happens from about thirty tasks like the example's, or from five to eight that often change levels and states.

Such a pack passes the same check, and climbs no more than the first and second halves of its task list would as two visits. But it can still have needless climbs, and listing the tasks in another order may give a better one. It never has preparation or restoration that could be struck out, leaving the other steps safe in the same order.

Five or more states that are alike count as one in a search, so a task with forty breakers on one to four levels is searched in full, in under a second. States are alike if their steps are on the same levels and have the same needs, and the visit only ever needs them together. Their words, times and tools may differ.

If the budget runs out on a single task before any way is found, a second search with the same budget looks for any safe order, which may climb far more than it has to. **That's the limit:** if it runs out too, the task is refused with "it may be possible", and no pack is written. That has been seen with forty breakers that are opened twice, where each needs the one before it or each step needs one more of them. "Can't be done" is only said of a task that's impossible.

With a window, each set of tasks that's tried has that same budget, and the best order found counts. So from those sizes on, a task may be deferred, or the musts refused, although a better order would have fitted. Wherever an order with fewer metres, or as many metres and fewer minutes, hasn't been ruled out, the deferral or the refusal says so:

    - T1 (23 min over, by the best order found)

"No task fits in the window" has that ending if any task's overrun is unsure. Without it, the tasks' best order really overruns, by just any minutes given. "The least possible" speaks only of the climb, and a search can be sure of that before it's sure of the minutes. A pack's own times are right either way.

Choosing takes at least one search for each listed task. HT-11 takes under a tenth of a second. Ten copies of its tasks take about 10 s in the same window, and nearly 3 minutes in a window of 24 hours, where 36 of the 110 fit and the later searches are all cut short. A task with forty breakers among HT-11's tasks takes under 10 s in a window. If forty other tasks each need a different one of its breakers, none are alike, and that takes about 5 s with no window but up to 3 minutes with one.
