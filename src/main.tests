// These tests run the real main on a simulated machine, to see how it reads, prints, saves and
// fails. Those in end_to_end/ run it by the same helpers, with a file for each subject.
import random
import server/scenarios { CommandResult, read_file, run_command, write_file }
import ./catalog { Catalog, Visit }
import ./helpers { library, oil_and_hoist }
import ./samples
import ./writer

const greasing = "visit HT-03\n  task Grease the pitch bearings\n  task Grease the main bearing\n"
const looking = "task Look\n  at Platform\n  step Look around\nvisit Ø1\n  task Look\n"

// Plays the scene on a machine that has main, site.txt and visits.txt.
pub fn with_files(site: Str, visits: Str, scene: fn()) {
  scenarios.run(main, autostart: false, files: [("site.txt", site), ("visits.txt", visits)], scene)
}

pub fn run_on(site: Str, visits: Str = "") -> CommandResult {
  var outcome: CommandResult? = none
  with_files(site, visits, () => { outcome = run_command("site.txt visits.txt") })
  outcome else panic("the scene was played")
}

// Returns the packs from a run that has to succeed.
pub fn printed_for(site: Str, visits: Str = "") -> Text {
  outcome = run_on(site, visits)
  expect outcome == CommandResult { stdout: outcome.stdout }
  outcome.stdout
}

const saved_packs: [(Str, Str)] = embed "../test/packs/"

// Returns the text of test/packs/NAME.txt.
pub fn saved_pack(name: Str) -> Text {
  (saved_packs.first_where(((path, _)) => path == "{name}.txt") else panic("no such pack")).1
}

pub fn refused(exit_code: u8, message: Str) -> CommandResult {
  CommandResult { exit_code, stderr: "workpack: {message}\n" }
}

test "prints a pack for each turbine" with scenarios {
  with_files(library, greasing + looking, () => {
    expect run_command("site.txt visits.txt")
      == CommandResult { stdout: "{saved_pack("HT-03")}\n\n{saved_pack("looking")}" }
  })
}

test "each turbine gets its own pack, however the files are ordered" (seed: u32) with scenarios {
  sample = samples.random_visit_with_items(seed)
  visits: List<Visit> = [
    Visit { turbine: "A1", tasks: sample.tasks },
    Visit { turbine: "A2", tasks: sample.tasks[1..] },
  ]

  expected = visits.map(visit => {
    pack.text(visit.turbine, planner.plan(sample.procedures, visit.tasks))
  }) catch :impossible(_) {
    return
  }

  var rng = random.new(seed)
  var declarations =
    writer.declarations(edit rng, Catalog { procedures: sample.procedures, visits })
  rng.shuffle(edit declarations)
  cut = rng.below(declarations.size)
  with_files(declarations[cut..].join("\n"), declarations[..cut].join("\n"), () => {
    expect run_command("site.txt visits.txt --out packs") == CommandResult {}
    expect read_file("packs/A1.txt") == expected[0] and read_file("packs/A2.txt") == expected[1]
  })
}

test "saves a file for each turbine, and replaces an earlier pack" with scenarios {
  with_files(library, greasing + looking, () => {
    expect run_command("site.txt visits.txt --out packs") == CommandResult {}
    write_file("packs/HT-03.txt", "last week's")
    write_file("packs/HT-04.txt", "not due")
    expect run_command("site.txt visits.txt -o packs") == CommandResult {}
    expect read_file("packs/HT-04.txt") == "not due"
    expect read_file("packs/HT-03.txt") == saved_pack("HT-03")
    expect read_file("packs/Ø1.txt") == saved_pack("looking")
  })
}

test "a save that fails is reported, and the packs before it stay saved" with scenarios {
  with_files(library, greasing + looking, () => {
    write_file("packs/Ø1.txt/in the way", "")
    expect run_command("site.txt visits.txt --out packs").exit_code == 2
    expect read_file("packs/HT-03.txt") == saved_pack("HT-03")
  })
}

test "a pack never replaces an input" with scenarios {
  with_files(library, greasing, () => {
    write_file("Ø1.txt", looking)
    expect run_command("site.txt visits.txt Ø1.txt --out .")
      == refused(1, "Ø1: its pack would replace one of the files that were read")
    expect read_file("Ø1.txt") == looking and read_file("HT-03.txt") is none
  })
}

test "a pack doesn't replace the only file of visits either" with scenarios {
  visit = "visit H\n  task Sample the oil\n"
  with_files(oil_and_hoist, "", () => {
    write_file("H.txt", visit)
    expect run_command("site.txt H.txt --out .")
      == refused(1, "H: its pack would replace one of the files that were read")
    expect read_file("H.txt") == visit
  })
}

test "an impossible task stops every pack" with scenarios {
  spin =
    "task Spin\n at Hub\n needs hub hatch open\n needs rotor free\n step Spin\nvisit B\n task Spin"
  with_files(library, greasing + spin, () => {
    expect run_command("site.txt visits.txt") == refused(
      1,
      "B: 'Spin' can't be done: no order of preparation and restoration meets all that it and its states need",
    )
    expect run_command("site.txt visits.txt --out packs").exit_code == 1
    expect read_file("packs/HT-03.txt") is none
  })
}

test "says what's wrong with the files" with scenarios {
  with_files(library, greasing, () => {
    expect run_command("site.txt") == refused(1, "the files describe no visit")
    expect run_command("visits.txt")
      == refused(1, "visits.txt:2: there's no task named 'Grease the pitch bearings'")
    expect run_command("x") == refused(2, "\"x\": no such file or folder")
    write_file("latin1", [u8(0xf8)])
    expect run_command("latin1").exit_code == 2
    expect run_command("").exit_code == 2
  })
}

test "a missing file is named, though those before it were read" with scenarios {
  with_files(oil_and_hoist, "", () => {
    expect run_command("site.txt week/visits.txt")
      == refused(2, "\"week/visits.txt\": no such file or folder")
  })
}

test "a damaged file is planned or refused, and never panics" (position: u16, new_byte: u8?)
    with scenarios {
  var damaged = copy library.bytes
  index = Int(position) * 37 % damaged.size
  if new_byte is some(byte) { damaged[index] = byte } else { damaged.truncate(index) }
  with_files(library, greasing, () => {
    write_file("site.txt", damaged)
    outcome = run_command("site.txt visits.txt")
    expect outcome.exit_code <= 2 and outcome.stdout.is_empty() == (outcome.exit_code != 0)
  })
}
