// These tests run the real main on a simulated machine.
import random
import server/scenarios { CommandResult, read_file, run_command, write_file }
import ./catalog { Catalog, Visit }
import ./helpers { library }
import ./model
import ./writer

const example_visits: Str = embed "../examples/visits.txt"
const greasing = "visit HT-03\n  task Grease the pitch bearings\n  task Grease the main bearing\n"

const looking = "task Look\n  at Platform\n  step Look around\nvisit Ø1\n  task Look\n"
const looking_pack = """
  WORK PACK: Ø1
  1 step, with 0 m of climbing (the least possible)
    - Look

  LIFTING BAGS

  Nothing to pack

  CHECKLIST

  Go to Platform (0 m)
    Task: Look
      1. [ ] Look around

  Go to the boarding level (0 m) and leave

  """

// Plays the scene on a machine that has main, site.txt and visits.txt.
pub fn with_files(site: Str, visits: Str, scene: fn()) {
  scenarios.run(main, autostart: false, files: [("site.txt", site), ("visits.txt", visits)], scene)
}

pub fn run_on(site: Str, visits: Str = "") -> CommandResult {
  var outcome: CommandResult? = none
  with_files(site, visits, () => { outcome = run_command("site.txt visits.txt") })
  outcome else panic("the scene was played")
}

// Returns the packs from a run that has to succeed.
pub fn printed_for(site: Str, visits: Str = "") -> Text {
  outcome = run_on(site, visits)
  expect outcome == CommandResult { stdout: outcome.stdout }
  outcome.stdout
}

const saved_packs: [(Str, Str)] = embed "../test/packs/"

// Returns the text of test/packs/NAME.txt.
pub fn saved_pack(name: Str) -> Text {
  (saved_packs.first_where(((path, _)) => path == "{name}.txt") else panic("no such pack")).1
}

pub fn refused(exit_code: u8, message: Str) -> CommandResult {
  CommandResult { exit_code, stderr: "workpack: {message}\n" }
}

test "prints a pack for each turbine" with scenarios {
  with_files(library, greasing + looking, () => {
    expect run_command("site.txt visits.txt")
      == CommandResult { stdout: "{saved_pack("HT-03")}\n\n{looking_pack}" }
  })
}

test "HT-07 sails with all three of its bags" with scenarios {
  with_files(library, example_visits, () => {
    expect run_command("site.txt visits.txt").stdout.contains("""
      LIFTING BAGS

      Bag 1: keep with the crew
        [ ] 2 x inspection lamp     for Airtight deck, Hub
        [ ] 4 x padlock             for Tower base, Yaw deck, Nacelle
        [ ] 2 x torque wrench       for Tower base, Mid flange, Yaw deck, Nacelle
        [ ] 2 x grease gun          for Yaw deck, Nacelle, Hub
        [ ] 4.95 kg bearing grease  for Yaw deck, Nacelle, Hub
        [ ] 13 x rag                for Nacelle, Hub, Roof

      Bag 2: lift to Nacelle (96 m)
        [ ] 1 x sample bottle
        [ ] 1 x multimeter
        [ ] 1 x oil filter
        [ ] 5 l gear oil
        [ ] 3 x vibration sensor
        [ ] 4 x brake pad

      Bag 3: lift to Hub (97.5 m)
        [ ] 1 x hydraulic tensioner

      CHECKLIST
      """)
  })
}

test "each turbine gets its own pack, however the files are ordered" (seed: u32) with scenarios {
  sample = model.random_visit_with_items(seed)
  visits: List<Visit> = [
    Visit { turbine: "A1", tasks: sample.tasks },
    Visit { turbine: "A2", tasks: sample.tasks[1..] },
  ]

  expected = visits.map(visit => {
    pack.text(visit.turbine, planner.plan(sample.procedures, visit.tasks))
  }) catch :impossible(_) {
    return
  }

  var rng = random.new(seed)
  var declarations =
    writer.declarations(edit rng, Catalog { procedures: sample.procedures, visits })
  rng.shuffle(edit declarations)
  cut = rng.below(declarations.size)
  with_files(declarations[cut..].join("\n"), declarations[..cut].join("\n"), () => {
    expect run_command("site.txt visits.txt --out packs") == CommandResult {}
    expect read_file("packs/A1.txt") == expected[0] and read_file("packs/A2.txt") == expected[1]
  })
}

test "saves a file for each turbine, and replaces an earlier pack" with scenarios {
  with_files(library, greasing + looking, () => {
    expect run_command("site.txt visits.txt --out packs") == CommandResult {}
    write_file("packs/HT-03.txt", "last week's")
    write_file("packs/HT-04.txt", "not due")
    expect run_command("site.txt visits.txt -o packs") == CommandResult {}
    expect read_file("packs/HT-04.txt") == "not due"
    expect read_file("packs/HT-03.txt") == saved_pack("HT-03")
    expect read_file("packs/Ø1.txt") == looking_pack
  })
}

test "a save that fails is reported, and the packs before it stay saved" with scenarios {
  with_files(library, greasing + looking, () => {
    write_file("packs/Ø1.txt/in the way", "")
    expect run_command("site.txt visits.txt --out packs").exit_code == 2
    expect read_file("packs/HT-03.txt") == saved_pack("HT-03")
  })
}

test "a pack never replaces an input" with scenarios {
  with_files(library, greasing, () => {
    write_file("Ø1.txt", looking)
    expect run_command("site.txt visits.txt Ø1.txt --out .")
      == refused(1, "Ø1: its pack would replace one of the files that were read")
    expect read_file("Ø1.txt") == looking and read_file("HT-03.txt") is none
  })
}

test "a turbine's name can't lead out of the folder" with scenarios {
  with_files(library, "visit ../A\n task Sample the gear oil", () => {
    expect run_command("site.txt visits.txt --out packs")
      == refused(1, "visits.txt:1: a turbine's name can't have a slash, since it names a file")
  })
}

test "an impossible task stops every pack" with scenarios {
  spin =
    "task Spin\n at Hub\n needs hub hatch open\n needs rotor free\n step Spin\nvisit B\n task Spin"
  with_files(library, greasing + spin, () => {
    expect run_command("site.txt visits.txt") == refused(
      1,
      "B: 'Spin' can't be done: no order of preparation and restoration meets all that it and its states need",
    )
    expect run_command("site.txt visits.txt --out packs").exit_code == 1
    expect read_file("packs/HT-03.txt") is none
  })
}

test "half a brake pad is refused" with scenarios {
  pads = "task Pads\n at Nacelle\n step Fit the pads\n  uses brake pad: 0.5\nvisit H\n task Pads"
  with_files(library, pads, () => {
    expect run_command("site.txt visits.txt")
      == refused(1, "visits.txt:4: 'brake pad' has no unit, so it takes a whole number")
  })
}

test "says what's wrong with the files" with scenarios {
  with_files(library, greasing, () => {
    expect run_command("site.txt") == refused(1, "the files describe no visit")
    expect run_command("visits.txt")
      == refused(1, "visits.txt:2: there's no task named 'Grease the pitch bearings'")
    expect run_command("x") == refused(2, "\"x\": no such file or folder")
    write_file("latin1", [u8(0xf8)])
    expect run_command("latin1").exit_code == 2
    expect run_command("").exit_code == 2
  })
}

test "a damaged file is planned or refused, and never panics" (position: u16, new_byte: u8?)
    with scenarios {
  var damaged = copy library.bytes
  index = Int(position) * 37 % damaged.size
  if new_byte is some(byte) { damaged[index] = byte } else { damaged.truncate(index) }
  with_files(library, greasing, () => {
    write_file("site.txt", damaged)
    outcome = run_command("site.txt visits.txt")
    expect outcome.exit_code <= 2 and outcome.stdout.is_empty() == (outcome.exit_code != 0)
  })
}

const timed_tower = """
  level Base: 4 m
  level Low flange: 24.5 m
  level High flange: 50 m
  level Cable loop: 85.25 m
  level Yaw deck: 92 m
  level Nacelle: 96 m
  level Hub: 97.5 m
    needs hatch open
  ascent 10 s/m
  descent 6 s/m
  tool padlock
  tool wrench
  consumable rag
  consumable grease: kg
  state stopped
    opposite running
    at Base
    keeps padlock
    enter Stop the turbine
      takes 5 min
    undo Restart the turbine
      takes 8 min
  state hatch open
    opposite hatch closed
    at Nacelle
    needs stopped
    keeps padlock
    enter Open the hatch
      takes 12 min
    undo Close the hatch
      takes 9 min
  task Grease the pitch
    at Hub
    step Grease the bearings
      takes 40 min
      uses grease: 1.8 kg
      uses rag: 6
      uses wrench: 2
  task Check the flanges
    needs stopped
    needs hatch closed
    uses wrench
    step Check the low flange
      at Low flange
      takes 15 min
    step Check the high flange
      at High flange
      takes 15 min
      uses rag: 2
  task Check the yaw
    needs stopped
    needs hatch closed
    step Wipe the teeth
      at Yaw deck
      takes 7 min
      uses rag
    step Look at the cable twist
      at Cable loop
      takes 3 min
  """

test "tasks that end just as the window does are all done" with scenarios {
  site = """
    {timed_tower}
    visit A
      window 08:30-10:50
      task Grease the pitch
      task Check the flanges
      task Check the yaw
    """
  stdout = """
    WORK PACK: A
    9 steps, with 97.5 m of climbing (the least possible)
    Board at 08:30, leave at 10:50, with 0 min to spare
      - Grease the pitch
      - Check the flanges
      - Check the yaw

    LIFTING BAGS

    Bag 1: keep with the crew
      [ ] 2 x padlock  for Base, Nacelle
      [ ] 2 x wrench   for Low flange, High flange, Hub
      [ ] 9 x rag      for High flange, Hub, Yaw deck

    Bag 2: lift to Hub (97.5 m)
      [ ] 1.8 kg grease

    CHECKLIST

    Climb 4 m to Base (4 m)
      Prepare: stopped
        1. [ ] Stop the turbine
               Start: 08:31, for 5 min
               Ties up: 1 x padlock

    Climb 20.5 m to Low flange (24.5 m)
      Task: Check the flanges
        2. [ ] Check the low flange
               Start: 08:40, for 15 min
               Needs: stopped, hatch closed
               Uses: 1 x wrench

    Climb 25.5 m to High flange (50 m)
      Task: Check the flanges
        3. [ ] Check the high flange
               Start: 08:59, for 15 min
               Needs: stopped, hatch closed
               Uses: 1 x wrench, 2 x rag

    Climb 46 m to Nacelle (96 m)
      Prepare: hatch open
        4. [ ] Open the hatch
               Start: 09:21, for 12 min
               Needs: stopped
               Ties up: 1 x padlock

    Climb 1.5 m to Hub (97.5 m)
      Task: Grease the pitch
        5. [ ] Grease the bearings
               Start: 09:34, for 40 min
               Needs: hatch open
               Uses: 1.8 kg grease, 6 x rag, 2 x wrench

    Descend 1.5 m to Nacelle (96 m)
      Restore: hatch closed
        6. [ ] Close the hatch
               Start: 10:14, for 9 min
               Needs: stopped
               Frees: 1 x padlock

    Descend 4 m to Yaw deck (92 m)
      Task: Check the yaw
        7. [ ] Wipe the teeth
               Start: 10:23, for 7 min
               Needs: stopped, hatch closed
               Uses: 1 x rag

    Descend 6.75 m to Cable loop (85.25 m)
      Task: Check the yaw
        8. [ ] Look at the cable twist
               Start: 10:31, for 3 min
               Needs: stopped, hatch closed

    Descend 81.25 m to Base (4 m)
      Restore: running
        9. [ ] Restart the turbine
               Start: 10:42, for 8 min
               Frees: 1 x padlock

    Descend 4 m to the boarding level (0 m) and leave

    """
  expect run_on(site) == CommandResult { stdout }
}

test "with a minute less, the last task is deferred and its rag isn't packed" with scenarios {
  site = """
    {timed_tower}
    visit B
      window 08:30-10:49
      task Grease the pitch
      task Check the flanges
      task Check the yaw
    """
  stdout = """
    WORK PACK: B
    7 steps, with 97.5 m of climbing (the least possible)
    Board at 08:30, leave at 10:40, with 9 min to spare
      - Grease the pitch
      - Check the flanges

    DEFERRED
      - Check the yaw (1 min over)

    LIFTING BAGS

    Bag 1: keep with the crew
      [ ] 2 x padlock  for Base, Nacelle
      [ ] 2 x wrench   for Low flange, High flange, Hub
      [ ] 8 x rag      for High flange, Hub

    Bag 2: lift to Hub (97.5 m)
      [ ] 1.8 kg grease

    CHECKLIST

    Climb 4 m to Base (4 m)
      Prepare: stopped
        1. [ ] Stop the turbine
               Start: 08:31, for 5 min
               Ties up: 1 x padlock

    Climb 20.5 m to Low flange (24.5 m)
      Task: Check the flanges
        2. [ ] Check the low flange
               Start: 08:40, for 15 min
               Needs: stopped, hatch closed
               Uses: 1 x wrench

    Climb 25.5 m to High flange (50 m)
      Task: Check the flanges
        3. [ ] Check the high flange
               Start: 08:59, for 15 min
               Needs: stopped, hatch closed
               Uses: 1 x wrench, 2 x rag

    Climb 46 m to Nacelle (96 m)
      Prepare: hatch open
        4. [ ] Open the hatch
               Start: 09:21, for 12 min
               Needs: stopped
               Ties up: 1 x padlock

    Climb 1.5 m to Hub (97.5 m)
      Task: Grease the pitch
        5. [ ] Grease the bearings
               Start: 09:34, for 40 min
               Needs: hatch open
               Uses: 1.8 kg grease, 6 x rag, 2 x wrench

    Descend 1.5 m to Nacelle (96 m)
      Restore: hatch closed
        6. [ ] Close the hatch
               Start: 10:14, for 9 min
               Needs: stopped
               Frees: 1 x padlock

    Descend 92 m to Base (4 m)
      Restore: running
        7. [ ] Restart the turbine
               Start: 10:32, for 8 min
               Frees: 1 x padlock

    Descend 4 m to the boarding level (0 m) and leave

    """
  expect run_on(site) == CommandResult { stdout }
}

test "a must task displaces a more urgent one, and its preparation" with scenarios {
  site = """
    {timed_tower}
    visit C
      task Grease the pitch
      must Check the flanges
      window 09:00-11:00
    """
  stdout = """
    WORK PACK: C
    4 steps, with 50 m of climbing (the least possible)
    Board at 09:00, leave at 09:57, with 63 min to spare
      - Check the flanges

    DEFERRED
      - Grease the pitch (10 min over)

    LIFTING BAGS

    Bag 1: keep with the crew
      [ ] 1 x wrench  for Low flange, High flange

    Bag 2: lift to Base (4 m)
      [ ] 1 x padlock

    Bag 3: lift to High flange (50 m)
      [ ] 2 x rag

    CHECKLIST

    Climb 4 m to Base (4 m)
      Prepare: stopped
        1. [ ] Stop the turbine
               Start: 09:01, for 5 min
               Ties up: 1 x padlock

    Climb 20.5 m to Low flange (24.5 m)
      Task: Check the flanges
        2. [ ] Check the low flange
               Start: 09:10, for 15 min
               Needs: stopped, hatch closed
               Uses: 1 x wrench

    Climb 25.5 m to High flange (50 m)
      Task: Check the flanges
        3. [ ] Check the high flange
               Start: 09:29, for 15 min
               Needs: stopped, hatch closed
               Uses: 1 x wrench, 2 x rag

    Descend 46 m to Base (4 m)
      Restore: running
        4. [ ] Restart the turbine
               Start: 09:48, for 8 min
               Frees: 1 x padlock

    Descend 4 m to the boarding level (0 m) and leave

    """
  expect run_on(site) == CommandResult { stdout }
}

test "must tasks that overrun stop every pack" with scenarios {
  site = """
    {timed_tower}
    visit H
      task Check the yaw
    visit I
      window 08:00-09:05
      must Check the flanges
      task Grease the pitch
      must Check the yaw
    """
  expect run_on(site) == refused(1, "I: the 'must' tasks don't fit in the window: 13 min over")
}

test "a window that's too short for every task is refused" with scenarios {
  site = """
    {timed_tower}
    visit J
      window 08:00-08:47
      task Grease the pitch
      task Check the flanges
      task Check the yaw
    """
  expect run_on(site) == refused(1, "J: no task fits in the window")
}

test "an undo step with no time is refused by its line" with scenarios {
  site = """
    {timed_tower}
    visit K
      window 08:00-16:00
      task Grease the pitch
      task Check the flanges
      task Check the yaw
    """
  expect run_on(site.replace("    takes 9 min\n", ""))
    == refused(1, "site.txt:30: the step needs a 'takes' line, since 'K' has a window")
}

test "an impossible task isn't deferred, or hidden by a must that overruns" with scenarios {
  site = """
    {timed_tower}
    task Spin
      at Hub
      step Spin
        needs running
        takes 1440 min
    visit L
      window {each("08:00-08:01", "08:00-16:00")}
      must Check the yaw
      task Spin
    """
  expect run_on(site) == refused(
    1,
    "L: 'Spin' can't be done: no order of preparation and restoration meets all that it and its states need",
  )
}

test "a visit's own pace counts for it alone, at either end of the day" with scenarios {
  site = """
    level Sump: -6.1 m
    level Deck: 4 m
    ascent 10 s/m
    descent 6 s/m
    task Look for water
      at Sump
      step Dip the sump
        takes 20 min
    task Paint the deck
      at Deck
      step Paint
        takes 1440 min
    task Oil the davit
      at Deck
      step Oil the slewing ring
        takes 26 min
    task Not due
      at Deck
      step Sweep
    visit D
      window 23:30-23:59
      ascent 60 s/m
      task Paint the deck
      task Oil the davit
      task Look for water
    visit E
      window 00:00-00:29
      task Paint the deck
      task Oil the davit
      task Look for water
    """
  stdout = """
    WORK PACK: D
    1 step, with 6.1 m of climbing (the least possible)
    Board at 23:30, leave at 23:57, with 2 min to spare
      - Look for water

    DEFERRED
      - Paint the deck (1443 min over)
      - Oil the davit (29 min over)

    LIFTING BAGS

    Nothing to pack

    CHECKLIST

    Descend 6.1 m to Sump (-6.1 m)
      Task: Look for water
        1. [ ] Dip the sump
               Start: 23:31, for 20 min

    Climb 6.1 m to the boarding level (0 m) and leave


    WORK PACK: E
    1 step, with 4 m of climbing (the least possible)
    Board at 00:00, leave at 00:28, with 1 min to spare
      - Oil the davit

    DEFERRED
      - Paint the deck (1439 min over)
      - Look for water (20 min over)

    LIFTING BAGS

    Nothing to pack

    CHECKLIST

    Climb 4 m to Deck (4 m)
      Task: Oil the davit
        1. [ ] Oil the slewing ring
               Start: 00:01, for 26 min

    Descend 4 m to the boarding level (0 m) and leave

    """
  expect run_on(site) == CommandResult { stdout }
}

test "only a visit with a window takes more steps to save minutes" with scenarios {
  site = """
    level Nacelle: 96 m
    state rotor locked
      opposite rotor free
      at Nacelle
      enter Insert the pin
        takes 10 min
      undo Withdraw the pin
        takes 10 min
    state rotor turning
      opposite rotor still
      at Nacelle
      needs rotor free
      enter Engage the turning gear
        takes 1 min
      enter Start its motor
        takes 1 min
      undo Stop and disengage it
        takes 1 min
    task Service the coupling
      at Nacelle
      step Torque the coupling
        needs rotor locked
        takes 20 min
      step Measure its run-out
        needs rotor turning
        takes 5 min
    task Service the slip ring
      at Nacelle
      step Watch for sparks
        needs rotor turning
        takes 5 min
      step Change the brushes
        needs rotor locked
        takes 25 min
    visit F
      window 07:00-12:00
      ascent 4 s/m
      descent 4 s/m
      task Service the coupling
      task Service the slip ring
    visit G
      must Service the slip ring
      task Service the coupling
    """
  stdout = """
    WORK PACK: F
    12 steps, with 96 m of climbing (the least possible)
    Board at 07:00, leave at 08:34, with 206 min to spare
      - Service the coupling
      - Service the slip ring

    LIFTING BAGS

    Nothing to pack

    CHECKLIST

    Climb 96 m to Nacelle (96 m)
      Prepare: rotor turning
         1. [ ] Engage the turning gear
                Start: 07:07, for 1 min
                Needs: rotor free
         2. [ ] Start its motor
                Start: 07:08, for 1 min
                Needs: rotor free
      Task: Service the slip ring
         3. [ ] Watch for sparks
                Start: 07:09, for 5 min
                Needs: rotor turning
      Restore: rotor still
         4. [ ] Stop and disengage it
                Start: 07:14, for 1 min
                Needs: rotor free
      Prepare: rotor locked
         5. [ ] Insert the pin
                Start: 07:15, for 10 min
      Task: Service the slip ring
         6. [ ] Change the brushes
                Start: 07:25, for 25 min
                Needs: rotor locked
      Task: Service the coupling
         7. [ ] Torque the coupling
                Start: 07:50, for 20 min
                Needs: rotor locked
      Restore: rotor free
         8. [ ] Withdraw the pin
                Start: 08:10, for 10 min
      Prepare: rotor turning
         9. [ ] Engage the turning gear
                Start: 08:20, for 1 min
                Needs: rotor free
        10. [ ] Start its motor
                Start: 08:21, for 1 min
                Needs: rotor free
      Task: Service the coupling
        11. [ ] Measure its run-out
                Start: 08:22, for 5 min
                Needs: rotor turning
      Restore: rotor still
        12. [ ] Stop and disengage it
                Start: 08:27, for 1 min
                Needs: rotor free

    Descend 96 m to the boarding level (0 m) and leave


    WORK PACK: G
    11 steps, with 96 m of climbing (the least possible)
      - Service the slip ring
      - Service the coupling

    LIFTING BAGS

    Nothing to pack

    CHECKLIST

    Climb 96 m to Nacelle (96 m)
      Prepare: rotor locked
         1. [ ] Insert the pin
      Task: Service the coupling
         2. [ ] Torque the coupling
                Needs: rotor locked
      Restore: rotor free
         3. [ ] Withdraw the pin
      Prepare: rotor turning
         4. [ ] Engage the turning gear
                Needs: rotor free
         5. [ ] Start its motor
                Needs: rotor free
      Task: Service the coupling
         6. [ ] Measure its run-out
                Needs: rotor turning
      Task: Service the slip ring
         7. [ ] Watch for sparks
                Needs: rotor turning
      Restore: rotor still
         8. [ ] Stop and disengage it
                Needs: rotor free
      Prepare: rotor locked
         9. [ ] Insert the pin
      Task: Service the slip ring
        10. [ ] Change the brushes
                Needs: rotor locked
      Restore: rotor free
        11. [ ] Withdraw the pin

    Descend 96 m to the boarding level (0 m) and leave

    """
  expect run_on(site) == CommandResult { stdout }
}

const nacelle_tasks = """
  task Service the cooler
    at Nacelle
    needs stopped
    step Clean the fins
      takes 20 min
      uses rag: 3
    step Tighten the fan
      takes 25 min
      uses wrench
  task Read the gauges
    at Nacelle
    step Note each reading
      takes 10 min
  """

const tower = "{timed_tower}\n{nacelle_tasks}"

test "a break within a task repeats its heading, and leaves the next visit alone" with scenarios {
  visits = """
    visit L
      window 11:00-15:00
      break 30 min by 12:00
      task Service the cooler
    visit M
      window 11:00-15:00
      task Service the cooler
    """
  stdout = """
    WORK PACK: L
    4 steps, with 96 m of climbing (the least possible)
    Board at 11:00, leave at 12:54, with 126 min to spare
      - Service the cooler

    LIFTING BAGS

    Bag 1: lift to Base (4 m)
      [ ] 1 x padlock

    Bag 2: lift to Nacelle (96 m)
      [ ] 3 x rag
      [ ] 1 x wrench

    CHECKLIST

    Climb 4 m to Base (4 m)
      Prepare: stopped
        1. [ ] Stop the turbine
               Start: 11:01, for 5 min
               Ties up: 1 x padlock

    Climb 92 m to Nacelle (96 m)
      Task: Service the cooler
        2. [ ] Clean the fins
               Start: 11:21, for 20 min
               Needs: stopped
               Uses: 3 x rag

    Break at 11:41, for 30 min
      Task: Service the cooler
        3. [ ] Tighten the fan
               Start: 12:11, for 25 min
               Needs: stopped
               Uses: 1 x wrench

    Descend 92 m to Base (4 m)
      Restore: running
        4. [ ] Restart the turbine
               Start: 12:46, for 8 min
               Frees: 1 x padlock

    Descend 4 m to the boarding level (0 m) and leave


    WORK PACK: M
    4 steps, with 96 m of climbing (the least possible)
    Board at 11:00, leave at 12:24, with 156 min to spare
      - Service the cooler

    LIFTING BAGS

    Bag 1: lift to Base (4 m)
      [ ] 1 x padlock

    Bag 2: lift to Nacelle (96 m)
      [ ] 3 x rag
      [ ] 1 x wrench

    CHECKLIST

    Climb 4 m to Base (4 m)
      Prepare: stopped
        1. [ ] Stop the turbine
               Start: 11:01, for 5 min
               Ties up: 1 x padlock

    Climb 92 m to Nacelle (96 m)
      Task: Service the cooler
        2. [ ] Clean the fins
               Start: 11:21, for 20 min
               Needs: stopped
               Uses: 3 x rag
        3. [ ] Tighten the fan
               Start: 11:41, for 25 min
               Needs: stopped
               Uses: 1 x wrench

    Descend 92 m to Base (4 m)
      Restore: running
        4. [ ] Restart the turbine
               Start: 12:16, for 8 min
               Frees: 1 x padlock

    Descend 4 m to the boarding level (0 m) and leave

    """
  expect run_on(tower, visits) == CommandResult { stdout }
}

test "a break after the last step comes before the way out" with scenarios {
  visits = """
    visit T
      window 11:00-15:00
      break 15 min by 11:30
      task Read the gauges
    """
  stdout = """
    WORK PACK: T
    1 step, with 96 m of climbing (the least possible)
    Board at 11:00, leave at 11:51, with 189 min to spare
      - Read the gauges

    LIFTING BAGS

    Nothing to pack

    CHECKLIST

    Climb 96 m to Nacelle (96 m)
      Task: Read the gauges
        1. [ ] Note each reading
               Start: 11:16, for 10 min

    Break at 11:26, for 15 min

    Descend 96 m to the boarding level (0 m) and leave

    """
  expect run_on(tower, visits) == CommandResult { stdout }
}

test "a break with no window is refused" with scenarios {
  visits = """
    visit U
      break 30 min by 12:00
      task Grease the pitch
    """
  expect run_on(tower, visits)
    == refused(1, "visits.txt:2: a break needs its visit to have a window")
}

test "a break that's due before boarding is refused" with scenarios {
  visits = """
    visit V
      window 11:00-15:00
      break 30 min by 10:59
      task Grease the pitch
    """
  expect run_on(tower, visits)
    == refused(1, "visits.txt:3: a break's time has to be within the window")
}

test "a second break is refused" with scenarios {
  visits = """
    visit W
      window 11:00-15:00
      break 15 min by 12:00
      break 30 min by 14:00
      task Grease the pitch
    """
  expect run_on(tower, visits) == refused(1, "visits.txt:4: there's already a 'break' line")
}

test "a break follows the last step that ends by its time, before any travel" with scenarios {
  visits = """
    visit N
      window 11:00-15:00
      break 30 min by 11:33
      task Grease the pitch
    visit O
      window 11:00-15:00
      break 45 min by 12:22
      task Grease the pitch
    """
  stdout = """
    WORK PACK: N
    5 steps, with 97.5 m of climbing (the least possible)
    Board at 11:00, leave at 13:10, with 110 min to spare
      - Grease the pitch

    LIFTING BAGS

    Bag 1: keep with the crew
      [ ] 2 x padlock  for Base, Nacelle

    Bag 2: lift to Hub (97.5 m)
      [ ] 1.8 kg grease
      [ ] 6 x rag
      [ ] 2 x wrench

    CHECKLIST

    Climb 4 m to Base (4 m)
      Prepare: stopped
        1. [ ] Stop the turbine
               Start: 11:01, for 5 min
               Ties up: 1 x padlock

    Climb 92 m to Nacelle (96 m)
      Prepare: hatch open
        2. [ ] Open the hatch
               Start: 11:21, for 12 min
               Needs: stopped
               Ties up: 1 x padlock

    Break at 11:33, for 30 min

    Climb 1.5 m to Hub (97.5 m)
      Task: Grease the pitch
        3. [ ] Grease the bearings
               Start: 12:04, for 40 min
               Needs: hatch open
               Uses: 1.8 kg grease, 6 x rag, 2 x wrench

    Descend 1.5 m to Nacelle (96 m)
      Restore: hatch closed
        4. [ ] Close the hatch
               Start: 12:44, for 9 min
               Needs: stopped
               Frees: 1 x padlock

    Descend 92 m to Base (4 m)
      Restore: running
        5. [ ] Restart the turbine
               Start: 13:02, for 8 min
               Frees: 1 x padlock

    Descend 4 m to the boarding level (0 m) and leave


    WORK PACK: O
    5 steps, with 97.5 m of climbing (the least possible)
    Board at 11:00, leave at 13:25, with 95 min to spare
      - Grease the pitch

    LIFTING BAGS

    Bag 1: keep with the crew
      [ ] 2 x padlock  for Base, Nacelle

    Bag 2: lift to Hub (97.5 m)
      [ ] 1.8 kg grease
      [ ] 6 x rag
      [ ] 2 x wrench

    CHECKLIST

    Climb 4 m to Base (4 m)
      Prepare: stopped
        1. [ ] Stop the turbine
               Start: 11:01, for 5 min
               Ties up: 1 x padlock

    Climb 92 m to Nacelle (96 m)
      Prepare: hatch open
        2. [ ] Open the hatch
               Start: 11:21, for 12 min
               Needs: stopped
               Ties up: 1 x padlock

    Climb 1.5 m to Hub (97.5 m)
      Task: Grease the pitch
        3. [ ] Grease the bearings
               Start: 11:34, for 40 min
               Needs: hatch open
               Uses: 1.8 kg grease, 6 x rag, 2 x wrench

    Break at 12:14, for 45 min

    Descend 1.5 m to Nacelle (96 m)
      Restore: hatch closed
        4. [ ] Close the hatch
               Start: 12:59, for 9 min
               Needs: stopped
               Frees: 1 x padlock

    Descend 92 m to Base (4 m)
      Restore: running
        5. [ ] Restart the turbine
               Start: 13:17, for 8 min
               Frees: 1 x padlock

    Descend 4 m to the boarding level (0 m) and leave

    """
  expect run_on(tower, visits) == CommandResult { stdout }
}

test "a crew that leaves by the break's time eats on the boat" with scenarios {
  visits = """
    visit P
      window 11:00-15:00
      break 30 min by 12:40
      task Grease the pitch
    visit Q
      window 11:00-15:00
      break 30 min by 12:39
      task Grease the pitch
    """
  stdout = """
    WORK PACK: P
    5 steps, with 97.5 m of climbing (the least possible)
    Board at 11:00, leave at 12:40, with 140 min to spare
      - Grease the pitch

    LIFTING BAGS

    Bag 1: keep with the crew
      [ ] 2 x padlock  for Base, Nacelle

    Bag 2: lift to Hub (97.5 m)
      [ ] 1.8 kg grease
      [ ] 6 x rag
      [ ] 2 x wrench

    CHECKLIST

    Climb 4 m to Base (4 m)
      Prepare: stopped
        1. [ ] Stop the turbine
               Start: 11:01, for 5 min
               Ties up: 1 x padlock

    Climb 92 m to Nacelle (96 m)
      Prepare: hatch open
        2. [ ] Open the hatch
               Start: 11:21, for 12 min
               Needs: stopped
               Ties up: 1 x padlock

    Climb 1.5 m to Hub (97.5 m)
      Task: Grease the pitch
        3. [ ] Grease the bearings
               Start: 11:34, for 40 min
               Needs: hatch open
               Uses: 1.8 kg grease, 6 x rag, 2 x wrench

    Descend 1.5 m to Nacelle (96 m)
      Restore: hatch closed
        4. [ ] Close the hatch
               Start: 12:14, for 9 min
               Needs: stopped
               Frees: 1 x padlock

    Descend 92 m to Base (4 m)
      Restore: running
        5. [ ] Restart the turbine
               Start: 12:32, for 8 min
               Frees: 1 x padlock

    Descend 4 m to the boarding level (0 m) and leave


    WORK PACK: Q
    5 steps, with 97.5 m of climbing (the least possible)
    Board at 11:00, leave at 13:10, with 110 min to spare
      - Grease the pitch

    LIFTING BAGS

    Bag 1: keep with the crew
      [ ] 2 x padlock  for Base, Nacelle

    Bag 2: lift to Hub (97.5 m)
      [ ] 1.8 kg grease
      [ ] 6 x rag
      [ ] 2 x wrench

    CHECKLIST

    Climb 4 m to Base (4 m)
      Prepare: stopped
        1. [ ] Stop the turbine
               Start: 11:01, for 5 min
               Ties up: 1 x padlock

    Climb 92 m to Nacelle (96 m)
      Prepare: hatch open
        2. [ ] Open the hatch
               Start: 11:21, for 12 min
               Needs: stopped
               Ties up: 1 x padlock

    Climb 1.5 m to Hub (97.5 m)
      Task: Grease the pitch
        3. [ ] Grease the bearings
               Start: 11:34, for 40 min
               Needs: hatch open
               Uses: 1.8 kg grease, 6 x rag, 2 x wrench

    Descend 1.5 m to Nacelle (96 m)
      Restore: hatch closed
        4. [ ] Close the hatch
               Start: 12:14, for 9 min
               Needs: stopped
               Frees: 1 x padlock

    Break at 12:23, for 30 min

    Descend 92 m to Base (4 m)
      Restore: running
        5. [ ] Restart the turbine
               Start: 13:02, for 8 min
               Frees: 1 x padlock

    Descend 4 m to the boarding level (0 m) and leave

    """
  expect run_on(tower, visits) == CommandResult { stdout }
}

test "a break may be due as the window opens, or as it ends" with scenarios {
  visits = """
    visit R
      window 11:00-15:00
      break 20 min by 11:00
      task Check the flanges
    visit S
      window 11:00-15:00
      break 20 min by 15:00
      task Check the flanges
    """
  stdout = """
    WORK PACK: R
    4 steps, with 50 m of climbing (the least possible)
    Board at 11:00, leave at 12:17, with 163 min to spare
      - Check the flanges

    LIFTING BAGS

    Bag 1: keep with the crew
      [ ] 1 x wrench  for Low flange, High flange

    Bag 2: lift to Base (4 m)
      [ ] 1 x padlock

    Bag 3: lift to High flange (50 m)
      [ ] 2 x rag

    CHECKLIST

    Break at 11:00, for 20 min

    Climb 4 m to Base (4 m)
      Prepare: stopped
        1. [ ] Stop the turbine
               Start: 11:21, for 5 min
               Ties up: 1 x padlock

    Climb 20.5 m to Low flange (24.5 m)
      Task: Check the flanges
        2. [ ] Check the low flange
               Start: 11:30, for 15 min
               Needs: stopped, hatch closed
               Uses: 1 x wrench

    Climb 25.5 m to High flange (50 m)
      Task: Check the flanges
        3. [ ] Check the high flange
               Start: 11:49, for 15 min
               Needs: stopped, hatch closed
               Uses: 1 x wrench, 2 x rag

    Descend 46 m to Base (4 m)
      Restore: running
        4. [ ] Restart the turbine
               Start: 12:08, for 8 min
               Frees: 1 x padlock

    Descend 4 m to the boarding level (0 m) and leave


    WORK PACK: S
    4 steps, with 50 m of climbing (the least possible)
    Board at 11:00, leave at 11:57, with 183 min to spare
      - Check the flanges

    LIFTING BAGS

    Bag 1: keep with the crew
      [ ] 1 x wrench  for Low flange, High flange

    Bag 2: lift to Base (4 m)
      [ ] 1 x padlock

    Bag 3: lift to High flange (50 m)
      [ ] 2 x rag

    CHECKLIST

    Climb 4 m to Base (4 m)
      Prepare: stopped
        1. [ ] Stop the turbine
               Start: 11:01, for 5 min
               Ties up: 1 x padlock

    Climb 20.5 m to Low flange (24.5 m)
      Task: Check the flanges
        2. [ ] Check the low flange
               Start: 11:10, for 15 min
               Needs: stopped, hatch closed
               Uses: 1 x wrench

    Climb 25.5 m to High flange (50 m)
      Task: Check the flanges
        3. [ ] Check the high flange
               Start: 11:29, for 15 min
               Needs: stopped, hatch closed
               Uses: 1 x wrench, 2 x rag

    Descend 46 m to Base (4 m)
      Restore: running
        4. [ ] Restart the turbine
               Start: 11:48, for 8 min
               Frees: 1 x padlock

    Descend 4 m to the boarding level (0 m) and leave

    """
  expect run_on(tower, visits) == CommandResult { stdout }
}

// Declares the breakers on these levels in turn, and returns that with a step's needs of them all.
fn breakers(count: Size, levels: [Str]) -> (Text, Text) {
  states = List.filled_by(count, number => """
    state B{number} open
      at {levels[number % levels.size]}
      needs turbine stopped
      enter Open it
      undo Close it
    """)
  (states.join("\n"), List.filled_by(count, number => "\n    needs B{number} open").join(""))
}

fn expect_converter_pack(states: Str, steps: [Text], summary: Str) {
  task = "task Service\n  at Nacelle" + steps.map(step => "\n  step {step}").join("")
  with_files(library, "{states}\n{task}\nvisit V\n  task Service", () => {
    expect run_command("site.txt visits.txt --out packs") == CommandResult {}
    expect read_file("packs/V.txt") is some(saved) and saved.contains("\n{summary} of climbing")
  })
}

test "sixteen breakers are opened, closed for a test run and opened again" with scenarios {
  (states, all_open) = breakers(16, ["Nacelle"])
  expect_converter_pack(
    states,
    ["Work{all_open}", "Test run\n    needs turbine running", "Retighten{all_open}"],
    "73 steps, with 280 m",
  )
}

test "twelve breakers on four levels are opened twice" with scenarios {
  (states, all_open) = breakers(12, ["Nacelle", "Tower base", "Yaw deck", "Hub"])
  test_run = "Test run\n    at Tower base\n    needs turbine running"
  expect_converter_pack(
    states,
    ["Work{all_open}", test_run, "Retighten{all_open}"],
    "69 steps, with 194 m",
  )
}

test "the rotor is indexed before sixteen breakers are opened" with scenarios {
  (states, all_open) = breakers(16, ["Nacelle"])
  indexed = "state indexed\n at Nacelle\n enter Index\n  needs turbine running\n undo Clear"
  expect_converter_pack(
    "{states}\n{indexed}",
    ["Work{all_open}\n    needs indexed"],
    "38 steps, with 188 m",
  )
}

expect explain(:too_tangled("Service")).contains("may be possible")

// Returns each thing that a planner is told doesn't fit, with the tasks that it's said of.
fn overruns_told(
  procedures: [catalog.Procedure],
  visit: Visit,
  budget: Int,
) -> List<(Text, List<catalog.ProcedureId>)> {
  fitted = fitting.fit(procedures, visit, budget) catch Overrun(overrun) {
    words = explain_overrun(overrun)
    if not words.starts_with("no task fits") { return [(words, visit.musts)] }
    return visit.tasks.map(task => (words, List.filled(1, task)))
  }

  printed = pack.text("A1", fitted.plan, fitted.deferred)
  fitted.deferred.map(late => {
    words: Text = printed.lines()
        .first_where(line => line.starts_with("  - {procedures[late.task].name} ("))
      else panic("a deferred task is named")
    (words, fitted.plan.checklist.tasks + [late.task])
  })
}

test "however short the search, an overrun is the best order's unless it says otherwise" {
  set_time_limit(120s)
  var sure = 0, unsure = 0
  for seed in 0..1000 {
    (procedures, plain) = model.random_visit_with_window(seed, states: 3, tasks: 1 + seed / 4 % 4)
    visit = if seed % 2 == 0 { model.with_meal(seed, plain) } else { plain }
    window = visit.window else panic("the visit has a window")
    for budget in [100, 300, 1000, planner.usual_budget] {
      told = overruns_told(procedures, visit, budget) catch Unplannable(_) { continue }
      for (words, tasks) in told {
        if words.trim_suffix(")").ends_with(", by the best order found") {
          expect budget != planner.usual_budget
          unsure += 1
          continue
        }

        minutes = model.lateness(procedures, tasks, window)
        expect minutes > 0
        expect words == "no task fits in the window"
          or words.ends_with(": {minutes} min over")
          or words.ends_with("({minutes} min over)")
        sure += 1
      }
    }
  }

  expect sure > 0 and unsure > 0
}

test "that no task fits is unsure if just one task's overrun is" {
  site = reader.read_catalog(
    outline.parse(
      "site",
      """
        {library}
        task Look
          at Platform
          step Look around
            takes 5 min
        task Service
          at Roof
          step Work
            takes 5 min
          step Test run
            at Platform
            needs turbine running
            takes 5 min
          step Retighten
            takes 5 min
        visit Sure
          window 08:00-08:01
          task Look
        visit Unsure
          window 08:00-08:01
          task Service
          task Look
        """,
    )
  )
  expect site.visits.map(visit => overruns_told(site.procedures, visit, budget: 1000)[0].0)
    == ["no task fits in the window", "no task fits in the window, by the best order found"]
}

test "a remark on a visit's line doesn't give its turbine a second pack" with scenarios {
  task = "\n  task Sample the gear oil\n"
  with_files(library, "visit HT-03{task}\nvisit HT-03 # urgent{task}", () => {
    expect run_command("site.txt visits.txt --out packs") == refused(
      1,
      "visits.txt:4: a comment needs its own line: in a turbine's name, '#' has to be followed by a digit",
    )
    expect read_file("packs/HT-03.txt") is none
  })
}

test "a state's opposite may be its name with 'not', or without" with scenarios {
  site = """
    level Base: 4 m
    level Nacelle: 96 m

    state not running
      opposite running
      at Base
      enter Stop the turbine
      undo Restart the turbine

    state locked
      opposite not locked
      at Nacelle
      needs not running
      enter Insert the lock pin
      undo Withdraw the lock pin

    task Check the bearing
      at Nacelle
      step Clean the seals
        needs locked
      step Listen while the rotor idles
        needs not locked
        needs not running
      step Read its temperature under load
        at Base
        needs running

    visit WTG #3
      task Check the bearing
    """
  stdout = """
    WORK PACK: WTG #3
    7 steps, with 96 m of climbing (the least possible)
      - Check the bearing

    LIFTING BAGS

    Nothing to pack

    CHECKLIST

    Climb 4 m to Base (4 m)
      Prepare: not running
        1. [ ] Stop the turbine

    Climb 92 m to Nacelle (96 m)
      Prepare: locked
        2. [ ] Insert the lock pin
               Needs: not running
      Task: Check the bearing
        3. [ ] Clean the seals
               Needs: locked
      Restore: not locked
        4. [ ] Withdraw the lock pin
               Needs: not running
      Task: Check the bearing
        5. [ ] Listen while the rotor idles
               Needs: not locked, not running

    Descend 92 m to Base (4 m)
      Restore: running
        6. [ ] Restart the turbine
      Task: Check the bearing
        7. [ ] Read its temperature under load
               Needs: running

    Descend 4 m to the boarding level (0 m) and leave

    """
  expect run_on(site) == CommandResult { stdout }
}
