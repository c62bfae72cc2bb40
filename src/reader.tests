import ./helpers { described }

test "reads states, tasks and visits, in any order and any case" {
  found = described("""
    visit A1
      task SMØR
    task Smør
      at top
      step Grease
      step Spin
        at Pit
        needs free
      needs not free
    state locked
      opposite free
      at Top
      undo Unpin
      enter Pin
    level Pit: -4.5m
    """)
  top = Level { name: "Top", height: 100 }
  pit = Level { name: "Pit", height: -4.5 }
  expect found.visits == [Visit { turbine: "A1", tasks: [0] }]
  expect found.procedures[0] == Procedure {
    name: "Smør",
    kind: :task,
    holds: [Need { state: 1, is_entered: true }],
    steps: [
      Step { text: "Grease", level: top },
      Step { text: "Spin", level: pit, needs: [Need { state: 1, is_entered: false }] },
    ],
  }

  expect found.procedures[1] == Procedure {
    name: "locked",
    kind: :state(1, "free"),
    steps: [Step { text: "Pin", level: top }, Step { text: "Unpin", level: top }],
  }
}

fn mistake_in(text: Str) -> Text {
  _ = described(text) catch mistake { return "{mistake.place}: {mistake.message}" }
  "none"
}

test "names have to be declared, and only once" {
  expect mistake_in("level top: 3 m") == "f:1: there's already a level named 'top'"
  expect mistake_in("level : 3 m") == "f:1: a level needs a name"
  expect mistake_in("state a\nstate b\n opposite a") == "f:3: there's already a state named 'a'"
  expect mistake_in("visit a\nvisit A") == "f:2: there's already a visit named 'A'"
  expect mistake_in("visit a\n task t") == "f:2: there's no task named 't'"
  expect mistake_in("task t\n needs x") == "f:2: there's no state named 'x'"
  expect mistake_in("task t\n at Hub\n step s\n  at Top") == "f:2: there's no level named 'Hub'"
}

test "no line is passed over" {
  expect mistake_in("needs x").starts_with("f:1: expected level, ")
  expect mistake_in("task t\n need x") == "f:2: 'need' doesn't belong under 'task'"
  expect mistake_in("task t\n at Top\n  needs x") == "f:3: 'needs' doesn't belong under 'at'"
  expect mistake_in("task t\n step s\n  step u") == "f:3: 'step' doesn't belong under 'step'"
  expect mistake_in("task t\n at Top\n at Yaw\n step s") == "f:3: there's already an 'at' line"
  expect mistake_in("task t\n at Top\n step s\nvisit a\n task t\n task t")
    == "f:6: the visit already has 't'"
}

test "nothing may be left out" {
  expect mistake_in("task t") == "f:1: 't' has no 'step' line"
  expect mistake_in("visit a") == "f:1: 'a' has no 'task' line"
  expect mistake_in("state a\n at Top\n enter e") == "f:1: 'a' has no 'undo' line"
  expect mistake_in("task t\n step s") == "f:2: neither the step nor its task has an 'at' line"
}

test "a height is a number of metres" {
  height = each("", ": 5", ": 5 ft", ": 5 mm", ": 1,5 m", ": 1000.01 m", ": 0.001 m")
  expect mistake_in("level L{height}").starts_with("f:1: expected a name and a height")
}
