// Where the meal break is printed, and which breaks are refused.
import server/scenarios
import ../helpers { oil_and_hoist, tower }
import ../main { printed_for, refused, run_on, saved_pack }

test "a break follows the last step that ends by its time, before any travel" with scenarios {
  visits = """
    visit N
      window 11:00-15:00
      break 30 min by 11:33
      task Grease the pitch
    visit O
      window 11:00-15:00
      break 45 min by 12:22
      task Grease the pitch
    """
  printed = printed_for(tower, visits)
  expect printed.contains("Break at 11:33, for 30 min\n\nClimb 1.5 m to Hub")
  expect printed.contains("Break at 12:14, for 45 min\n\nDescend 1.5 m to Nacelle")
  expect printed == saved_pack("breaks/before_travel")
}

test "a break within a task repeats its heading, and leaves the next visit alone" with scenarios {
  visits = """
    visit L
      window 11:00-15:00
      break 30 min by 12:00
      task Service the cooler
    visit M
      window 11:00-15:00
      task Service the cooler
    """
  printed = printed_for(tower, visits)
  expect printed.contains("Break at 11:41, for 30 min\n  Task: Service the cooler\n")
  expect printed.count("Break at") == 1
  expect printed == saved_pack("breaks/within_a_task")
}

test "a break after the last step comes before the way out" with scenarios {
  visits = """
    visit T
      window 11:00-15:00
      break 15 min by 11:30
      task Read the gauges
    """
  printed = printed_for(tower, visits)
  expect printed.contains("Break at 11:26, for 15 min\n\nDescend 96 m to the boarding level")
  expect printed == saved_pack("breaks/after_the_last_step")
}

test "a crew that leaves by the break's time eats on the boat" with scenarios {
  visits = """
    visit P
      window 11:00-15:00
      break 30 min by 12:40
      task Grease the pitch
    visit Q
      window 11:00-15:00
      break 30 min by 12:39
      task Grease the pitch
    """
  printed = printed_for(tower, visits)
  expect printed.contains("leave at 12:40") and printed.contains("leave at 13:10")
  expect printed.count("Break at") == 1
  expect printed == saved_pack("breaks/on_the_boat")
}

test "a break may be due as the window opens, or as it ends" with scenarios {
  visits = """
    visit R
      window 11:00-15:00
      break 20 min by 11:00
      task Check the flanges
    visit S
      window 11:00-15:00
      break 20 min by 15:00
      task Check the flanges
    """
  printed = printed_for(tower, visits)
  expect printed.contains("CHECKLIST\n\nBreak at 11:00, for 20 min\n")
  expect printed.count("Break at") == 1
  expect printed == saved_pack("breaks/at_either_end")
}

test "a task is deferred for the break that it would call for, even if none is taken"
    with scenarios {
  visits = """
    visit D
      window 11:00-12:29
      break 30 min by 11:35
      task Sample the oil
      task Test the hoist
    visit E
      window 11:00-12:00
      break 30 min by 11:40
      task Sample the oil
      task Test the hoist
    """
  printed = printed_for(oil_and_hoist, visits)
  expect printed.contains("Test the hoist (1 min over)")
  expect printed.contains("Test the hoist (30 min over)") and printed.count("Break at") == 1
  expect printed == saved_pack("breaks/defers_a_task")
}

test "a break with no window is refused" with scenarios {
  visits = """
    visit U
      break 30 min by 12:00
      task Grease the pitch
    """
  expect run_on(tower, visits)
    == refused(1, "visits.txt:2: a break needs its visit to have a window")
}

test "a break that's due before boarding is refused" with scenarios {
  visits = """
    visit V
      window 11:00-15:00
      break 30 min by 10:59
      task Grease the pitch
    """
  expect run_on(tower, visits)
    == refused(1, "visits.txt:3: a break's time has to be within the window")
}

test "a second break is refused" with scenarios {
  visits = """
    visit W
      window 11:00-15:00
      break 15 min by 12:00
      break 30 min by 14:00
      task Grease the pitch
    """
  expect run_on(tower, visits) == refused(1, "visits.txt:4: there's already a 'break' line")
}
