// These tests run the real main on a simulated machine.
import random
import server/scenarios { CommandResult, read_file, run_command, write_file }
import ./catalog { Catalog, Visit }
import ./model
import ./writer

const library: Str = embed "../examples/library.txt"
const example_visits: Str = embed "../examples/visits.txt"
const greasing_pack: Str = embed "../test/HT-03.txt"
const greasing = "visit HT-03\n  task Grease the pitch bearings\n  task Grease the main bearing\n"

const looking = "task Look\n  at Platform\n  step Look around\nvisit Ø1\n  task Look\n"
const looking_pack = """
  WORK PACK: Ø1
  1 step, with 0 m of climbing (the least possible)
    - Look

  LIFTING BAGS

  Nothing to pack

  CHECKLIST

  Go to Platform (0 m)
    Task: Look
      1. [ ] Look around

  Go to the boarding level (0 m) and leave

  """

fn with_visits(visits: Str, scene: fn()) {
  scenarios.run(main, autostart: false, files: [("library", library), ("visits", visits)], scene)
}

fn refused(exit_code: u8, message: Str) -> CommandResult {
  CommandResult { exit_code, stderr: "workpack: {message}\n" }
}

test "prints a pack for each turbine" with scenarios {
  with_visits(greasing + looking, () => {
    expect run_command("library visits")
      == CommandResult { stdout: "{greasing_pack}\n\n{looking_pack}" }
  })
}

test "HT-07 sails with all three of its bags" with scenarios {
  with_visits(example_visits, () => {
    expect run_command("library visits").stdout.contains("""
      LIFTING BAGS

      Bag 1: keep with the crew
        [ ] 2 x inspection lamp     for Airtight deck, Hub
        [ ] 4 x padlock             for Tower base, Yaw deck, Nacelle
        [ ] 2 x torque wrench       for Tower base, Mid flange, Yaw deck, Nacelle
        [ ] 2 x grease gun          for Yaw deck, Nacelle, Hub
        [ ] 4.95 kg bearing grease  for Yaw deck, Nacelle, Hub
        [ ] 13 x rag                for Nacelle, Hub, Roof

      Bag 2: lift to Nacelle (96 m)
        [ ] 1 x sample bottle
        [ ] 1 x multimeter
        [ ] 1 x oil filter
        [ ] 5 l gear oil
        [ ] 3 x vibration sensor
        [ ] 4 x brake pad

      Bag 3: lift to Hub (97.5 m)
        [ ] 1 x hydraulic tensioner

      CHECKLIST
      """)
  })
}

test "each turbine gets its own pack, however the files are ordered" (seed: u32) with scenarios {
  sample = model.random_visit_with_items(seed)
  visits: List<Visit> = [
    Visit { turbine: "A1", tasks: sample.tasks },
    Visit { turbine: "A2", tasks: sample.tasks[1..] },
  ]

  expected = visits.map(visit => {
    pack.text(visit.turbine, planner.plan(sample.procedures, visit.tasks))
  }) catch :impossible(_) {
    return
  }

  var rng = random.new(seed)
  var declarations =
    writer.declarations(edit rng, Catalog { procedures: sample.procedures, visits })
  rng.shuffle(edit declarations)
  cut = rng.below(declarations.size)
  with_visits(declarations[..cut].join("\n"), () => {
    write_file("library", declarations[cut..].join("\n"))
    expect run_command("library visits --out packs") == CommandResult {}
    expect read_file("packs/A1.txt") == expected[0] and read_file("packs/A2.txt") == expected[1]
  })
}

test "saves a file for each turbine, and replaces an earlier pack" with scenarios {
  with_visits(greasing + looking, () => {
    expect run_command("library visits --out packs") == CommandResult {}
    write_file("packs/HT-03.txt", "last week's")
    write_file("packs/HT-04.txt", "not due")
    expect run_command("library visits -o packs") == CommandResult {}
    expect read_file("packs/HT-04.txt") == "not due"
    expect read_file("packs/HT-03.txt") == greasing_pack
    expect read_file("packs/Ø1.txt") == looking_pack
  })
}

test "a save that fails is reported, and the packs before it stay saved" with scenarios {
  with_visits(greasing + looking, () => {
    write_file("packs/Ø1.txt/in the way", "")
    expect run_command("library visits --out packs").exit_code == 2
    expect read_file("packs/HT-03.txt") == greasing_pack
  })
}

test "a pack never replaces an input" with scenarios {
  with_visits(greasing, () => {
    write_file("Ø1.txt", looking)
    expect run_command("library visits Ø1.txt --out .")
      == refused(1, "Ø1: its pack would replace one of the files that were read")
    expect read_file("Ø1.txt") == looking and read_file("HT-03.txt") is none
  })
}

test "a turbine's name can't lead out of the folder" with scenarios {
  with_visits("visit ../A\n task Sample the gear oil", () => {
    expect run_command("library visits --out packs")
      == refused(1, "visits:1: a turbine's name can't have a slash, since it names a file")
  })
}

test "an impossible task stops every pack" with scenarios {
  spin =
    "task Spin\n at Hub\n needs hub hatch open\n needs rotor free\n step Spin\nvisit B\n task Spin"
  with_visits(greasing + spin, () => {
    expect run_command("library visits") == refused(
      1,
      "B: 'Spin' can't be done: no order of preparation and restoration meets all that it and its states need",
    )
    expect run_command("library visits --out packs").exit_code == 1
    expect read_file("packs/HT-03.txt") is none
  })
}

test "half a brake pad is refused" with scenarios {
  pads = "task Pads\n at Nacelle\n step Fit the pads\n  uses brake pad: 0.5\nvisit H\n task Pads"
  with_visits(pads, () => {
    expect run_command("library visits")
      == refused(1, "visits:4: 'brake pad' has no unit, so it takes a whole number")
  })
}

test "says what's wrong with the files" with scenarios {
  with_visits(greasing, () => {
    expect run_command("library") == refused(1, "the files describe no visit")
    expect run_command("visits")
      == refused(1, "visits:2: there's no task named 'Grease the pitch bearings'")
    expect run_command("x") == refused(2, "\"x\": no such file or folder")
    write_file("latin1", [u8(0xf8)])
    expect run_command("latin1").exit_code == 2
    expect run_command("").exit_code == 2
  })
}

test "a damaged file is planned or refused, and never panics" (position: u16, new_byte: u8?)
    with scenarios {
  var damaged = copy library.bytes
  index = Int(position) * 37 % damaged.size
  if new_byte is some(byte) { damaged[index] = byte } else { damaged.truncate(index) }
  with_visits(greasing, () => {
    write_file("library", damaged)
    outcome = run_command("library visits")
    expect outcome.exit_code <= 2 and outcome.stdout.is_empty() == (outcome.exit_code != 0)
  })
}
