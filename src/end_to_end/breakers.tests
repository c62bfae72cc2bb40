// Converter jobs that need many breakers open. test/breakers.sh has the same with forty.
import server/scenarios { CommandResult, read_file, run_command }
import ../helpers { library }
import ../main { printed_for, saved_pack, with_files }

// Declares the breakers on these levels in turn, and returns that with a step's needs of them all.
fn breakers(count: Size, levels: [Str]) -> (Text, Text) {
  states = List.filled_by(count, number => """
    state B{number} open
      at {levels[number % levels.size]}
      needs turbine stopped
      enter Open it
      undo Close it
    """)
  (states.join("\n"), List.filled_by(count, number => "\n    needs B{number} open").join(""))
}

fn expect_converter_pack(states: Str, steps: [Text], summary: Str) {
  task = "task Service\n  at Nacelle" + steps.map(step => "\n  step {step}").join("")
  with_files(library, "{states}\n{task}\nvisit V\n  task Service", () => {
    expect run_command("site.txt visits.txt --out packs") == CommandResult {}
    expect read_file("packs/V.txt") is some(saved) and saved.contains("\n{summary} of climbing")
  })
}

test "sixteen breakers are opened, closed for a test run and opened again" with scenarios {
  (states, all_open) = breakers(16, ["Nacelle"])
  expect_converter_pack(
    states,
    ["Work{all_open}", "Test run\n    needs turbine running", "Retighten{all_open}"],
    "73 steps, with 280 m",
  )
}

test "twelve breakers on four levels are opened twice" with scenarios {
  (states, all_open) = breakers(12, ["Nacelle", "Tower base", "Yaw deck", "Hub"])
  test_run = "Test run\n    at Tower base\n    needs turbine running"
  expect_converter_pack(
    states,
    ["Work{all_open}", test_run, "Retighten{all_open}"],
    "69 steps, with 194 m",
  )
}

test "the rotor is indexed before sixteen breakers are opened" with scenarios {
  (states, all_open) = breakers(16, ["Nacelle"])
  indexed = "state indexed\n at Nacelle\n enter Index\n  needs turbine running\n undo Clear"
  expect_converter_pack(
    "{states}\n{indexed}",
    ["Work{all_open}\n    needs indexed"],
    "38 steps, with 188 m",
  )
}

const five_breakers: Str = embed "../../test/sites/five_breakers.txt"

// Several orders are equally good here, and the saved pack says which is printed.
test "breakers that are planned as one keep their own words, times and tools" with scenarios {
  printed = printed_for(five_breakers)
  expect printed.contains("Close Q5\n            Start: 09:15, for 7 min\n")
  expect printed.contains("[ ] 4 x padlock\n  [ ] 5 x tag\n  [ ] 1 x racking handle\n")
  expect printed == saved_pack("breakers/five_alike")
}
