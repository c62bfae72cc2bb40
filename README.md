# workpack

Merges the maintenance tasks that are due on a wind turbine into one numbered checklist, with shared preparation and restoration, as little climbing as it can find, and lists for the lifting bags.

    stet build                                                     # writes tmp/main
    tmp/main examples/library.txt examples/visits.txt              # prints each turbine's pack
    tmp/main examples/library.txt examples/visits.txt --out packs  # saves packs/HT-03.txt and packs/HT-07.txt

[test/HT-03.txt](test/HT-03.txt) is a finished pack. The exit code is 1 for a mistake in the files or a task that can't be planned, and then no pack is written. It's 2 for a wrong option, or a file that can't be read or saved.

## Describing the work

The files are UTF-8 text, and are read as one, in any order. A line belongs to the one that it's indented under.

    # A line that begins with # is a comment.
    level Tower base: 4 m
    level Nacelle: 96 m

    tool padlock
    tool grease gun
    consumable bearing grease: kg
    consumable rag

    state turbine stopped
      opposite turbine running
      at Tower base
      enter Stop the turbine
      undo Restart the turbine

    state rotor locked
      opposite rotor free
      at Nacelle
      needs turbine stopped
      keeps padlock
      enter Insert the lock pin and padlock it
      undo Withdraw the lock pin

    task Grease the main bearing
      at Nacelle
      needs turbine stopped
      step Clean the seals
        needs rotor locked
        uses rag: 2
      step Grease the bearing while the rotor idles
        needs rotor free
        uses grease gun
        uses bearing grease: 2.4 kg

    visit HT-03
      task Grease the main bearing

A task has `step` lines, and a state has `enter` and `undo` lines, which are steps too. There may be several of each, and they keep their order.

| Line | Under a step | Under a task or a state |
|-|-|-|
| `at LEVEL` | Where the step is done | Where its steps are done, unless they say otherwise |
| `needs STATE` | In force for that step | In force without a break, from its first step to its last |
| `uses ITEM: N` | A tool in hand, or a consumable that's used up | A tool in hand at each of its steps |
| `keeps TOOL: N` | | A tool that's tied up from its first step to its last, on top of any in hand |

A state's last step is its last `undo`. To need a state to be undone, write `needs not STATE`, or use its `opposite` name. `: N` may be left out for one of something that has no unit.

## What's proved, and what's tested

**Checked on every run.** The search isn't proved, but no checklist is written unless it passes a check, and it's proved that in one that passes:
- Every step has its required states in force, and no state changes under a task or a state that needs it throughout.
- Two tasks that name opposite states never interleave. That this also goes for tasks which only clash through their states' own needs is tested.
- Each step of the due tasks occurs once and in order, and every state is undone by the end.

**Proved.** The quantity worked out for a consumable is its sum over the checklist's steps. The number worked out for a tool is enough at every step, and is all needed at some step. Finding the items and sorting them into bags is only tested.

**Only tested.** Reading the files, the printed text, and that the climb is the least possible, which is compared with an exhaustive search on thousands of small visits.

The search has a fixed budget. A pack says "the least possible" if every shorter climb was ruled out, as it is for the example's eleven tasks in under a tenth of a second. From a dozen or two conflicting tasks upward it may say "the least that was found". Such a pack passes the same check, but it can have needless climbs, and with a hundred tasks it usually does.
