import ./helpers { described_with_library }

fn rivals_of(task: Str, more: Str = "") -> List<Text> {
  procedures = described_with_library(more).procedures
  one = procedures.find_where(procedure => procedure.name == task) else panic("no such task")
  var rivals = List<Text>()
  for other, procedure in procedures {
    if are_rivals(procedures, one, other) { rivals.push(procedure.name) }
  }

  rivals
}

test "work with the rotor free is opposite to work behind a hatch that needs it locked" {
  expect rivals_of("Grease the main bearing") == [
    "Grease the pitch bearings",
    "Check the blade bolts",
    "Replace the brake pads",
    "Measure drivetrain vibration",
    "Inspect the wind sensors",
  ]
}

fn rivals_of_needing(state: Str) -> List<Text> {
  rivals_of("Try", "task Try\n at Nacelle\n step Try\n  needs {state}")
}

test "a clash is followed through several states" {
  // The hub hatch needs the rotor locked, which needs the turbine stopped.
  expect rivals_of_needing("turbine running").has("Check the blade bolts")
}

test "a state that has to be undone doesn't bring its needs along" {
  expect rivals_of_needing("hub hatch closed")
    == ["Grease the pitch bearings", "Check the blade bolts"]
}

test "what's only needed to enter a state makes no rivals" {
  // Locking the rotor needs the brake applied, but it may be released afterwards.
  expect rivals_of_needing("brake released").is_empty()
}
