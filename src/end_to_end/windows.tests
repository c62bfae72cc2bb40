// Fitting a visit into its window: what's done, what's deferred and what's refused.
import server/scenarios
import ../helpers { tower }
import ../main { printed_for, refused, run_on, saved_pack }

test "tasks that end just as the window does are all done" with scenarios {
  visits = """
    visit A
      window 08:30-10:50
      task Grease the pitch
      task Check the flanges
      task Check the yaw
    """
  printed = printed_for(tower, visits)
  expect printed.contains("leave at 10:50, with 0 min to spare")
  expect printed == saved_pack("windows/just_fits")
}

test "with a minute less, the last task is deferred and its rag isn't packed" with scenarios {
  visits = """
    visit B
      window 08:30-10:49
      task Grease the pitch
      task Check the flanges
      task Check the yaw
    """
  printed = printed_for(tower, visits)
  expect printed.contains("DEFERRED\n  - Check the yaw (1 min over)\n")
  expect printed.contains("[ ] 8 x rag")
  expect printed == saved_pack("windows/a_minute_short")
}

test "a must task displaces a more urgent one, and its preparation" with scenarios {
  visits = """
    visit C
      task Grease the pitch
      must Check the flanges
      window 09:00-11:00
    """
  printed = printed_for(tower, visits)
  expect printed.contains("DEFERRED\n  - Grease the pitch (10 min over)\n")
  expect not printed.contains("Prepare: hatch open")
  expect printed == saved_pack("windows/must")
}

test "must tasks that overrun stop every pack" with scenarios {
  visits = """
    visit H
      task Check the yaw
    visit I
      window 08:00-09:05
      must Check the flanges
      task Grease the pitch
      must Check the yaw
    """
  expect run_on(tower, visits)
    == refused(1, "I: the 'must' tasks don't fit in the window: 13 min over")
}

test "a window that's too short for every task is refused" with scenarios {
  visits = """
    visit J
      window 08:00-08:47
      task Grease the pitch
      task Check the flanges
      task Check the yaw
    """
  expect run_on(tower, visits) == refused(1, "J: no task fits in the window")
}

test "an impossible task isn't deferred, or hidden by a must that overruns" with scenarios {
  visits = """
    task Spin
      at Hub
      step Spin
        needs running
        takes 1440 min
    visit L
      window {each("08:00-08:01", "08:00-16:00")}
      must Check the yaw
      task Spin
    """
  expect run_on(tower, visits) == refused(
    1,
    "L: 'Spin' can't be done: no order of preparation and restoration meets all that it and its states need",
  )
}

test "an undo step with no time is refused by its line" with scenarios {
  visits = """
    visit K
      window 08:00-16:00
      task Grease the pitch
      task Check the flanges
      task Check the yaw
    """
  expect run_on(tower.replace("    takes 9 min\n", ""), visits)
    == refused(1, "site.txt:30: the step needs a 'takes' line, since 'K' has a window")
}

test "a visit's own pace counts for it alone, at either end of the day" with scenarios {
  site = """
    level Sump: -6.1 m
    level Deck: 4 m
    ascent 10 s/m
    descent 6 s/m
    task Look for water
      at Sump
      step Dip the sump
        takes 20 min
    task Paint the deck
      at Deck
      step Paint
        takes 1440 min
    task Oil the davit
      at Deck
      step Oil the slewing ring
        takes 26 min
    task Not due
      at Deck
      step Sweep
    visit D
      window 23:30-23:59
      ascent 60 s/m
      task Paint the deck
      task Oil the davit
      task Look for water
    visit E
      window 00:00-00:29
      task Paint the deck
      task Oil the davit
      task Look for water
    """
  printed = printed_for(site)
  expect printed.contains("Board at 23:30, leave at 23:57, with 2 min to spare\n  - Look for water")
  expect printed.contains("Board at 00:00, leave at 00:28, with 1 min to spare\n  - Oil the davit")
  expect printed == saved_pack("windows/own_pace")
}

test "only a visit with a window takes more steps to save minutes" with scenarios {
  site = """
    level Nacelle: 96 m
    state rotor locked
      opposite rotor free
      at Nacelle
      enter Insert the pin
        takes 10 min
      undo Withdraw the pin
        takes 10 min
    state rotor turning
      opposite rotor still
      at Nacelle
      needs rotor free
      enter Engage the turning gear
        takes 1 min
      enter Start its motor
        takes 1 min
      undo Stop and disengage it
        takes 1 min
    task Service the coupling
      at Nacelle
      step Torque the coupling
        needs rotor locked
        takes 20 min
      step Measure its run-out
        needs rotor turning
        takes 5 min
    task Service the slip ring
      at Nacelle
      step Watch for sparks
        needs rotor turning
        takes 5 min
      step Change the brushes
        needs rotor locked
        takes 25 min
    visit F
      window 07:00-12:00
      ascent 4 s/m
      descent 4 s/m
      task Service the coupling
      task Service the slip ring
    visit G
      must Service the slip ring
      task Service the coupling
    """
  printed = printed_for(site)
  expect printed.contains("WORK PACK: F\n12 steps") and printed.contains("WORK PACK: G\n11 steps")
  expect printed == saved_pack("windows/minutes_before_steps")
}
