import random
import ./catalog { Need, Procedure, Step, Visit }
import ./helpers { described, mistake_in }
import ./samples
import ./writer

test "reads states, tasks and visits, in any order and any case" {
  found = described("""
    visit A1
      task SMØR
    task Smør
      at top
      step Grease
      step Spin
        at Pit
        needs free
      needs not free
    state locked
      opposite free
      at Top
      undo Unpin
      enter Pin
    level Pit: -4.5m
    """)
  top = Level { name: "Top", height: 100 }
  pit = Level { name: "Pit", height: -4.5 }
  expect found.visits == [Visit { turbine: "A1", tasks: [0] }]
  expect found.procedures[0] == Procedure {
    name: "Smør",
    kind: :task,
    holds: [Need { state: 1, is_entered: true }],
    steps: [
      Step { text: "Grease", level: top },
      Step { text: "Spin", level: pit, needs: [Need { state: 1, is_entered: false }] },
    ],
  }

  expect found.procedures[1] == Procedure {
    name: "locked",
    kind: :state(1, "free"),
    steps: [Step { text: "Pin", level: top }, Step { text: "Unpin", level: top }],
  }
}

test "a state's enter lines keep their order, and so do its undo lines" {
  state = described("""
    state isolated
      at Top
      enter open
      undo unearth
      enter lock
      undo unlock
      undo close
    """).procedures[0]
  expect state.steps.map(step => step.text).join(" ") == "open lock unearth unlock close"
  expect state.kind == :state(2, "not isolated")
}

test "a level's needs are written as anywhere else, and may come after the steps on it" {
  step = described("""
    state locked
      opposite free
      at Top
      enter Pin
      undo Unpin
    task Look
      at Hub
      step Look
    level Hub: 97.5 m
      needs LIT
      needs free
      needs not lit
      needs not free
    state lit
      at Top
      enter On
      undo Off
    """).procedures[1].steps[0]
  locked = Need { state: 0, is_entered: true }
  lit = Need { state: 2, is_entered: true }
  expect step.level.needs == [lit, locked.opposite(), lit.opposite(), locked]
}

test "a random visit is read back just as it was written" (seed: u32) {
  var rng = random.new(seed)
  sample = samples.random_visit_with_items(seed)
  written = Catalog {
    procedures: sample.procedures,
    visits: [
      Visit { turbine: "A1", tasks: sample.tasks },
      Visit { turbine: "A2", tasks: sample.tasks[1..].reversed() },
    ],
  }

  expect described(writer.declarations(edit rng, written).join("\n")) == written
}

test "names have to be declared, and only once" {
  expect mistake_in("level top: 3 m") == "f:1: there's already a level named 'top'"
  expect mistake_in("level : 3 m") == "f:1: a level needs a name"
  expect mistake_in("state a\nstate b\n opposite a") == "f:3: there's already a state named 'a'"
  expect mistake_in("visit a\nvisit A") == "f:2: there's already a visit named 'A'"
  expect mistake_in("visit a\n task t") == "f:2: there's no task named 't'"
  expect mistake_in("task t\n needs x") == "f:2: there's no state named 'x'"
  expect mistake_in("level Unused: 3 m\n needs x") == "f:2: there's no state named 'x'"
  expect mistake_in("task t\n at Hub\n step s\n  at Top") == "f:2: there's no level named 'Hub'"
}

test "states are refused just if a name could mean two things, and otherwise each name works" {
  names: List<Text> = ["a", "not a", "NOT not A", "b", "not b"]
  var site = "", meanings = List<(Text, Need)>()
  for state in 0..2 {
    name = each(names)
    site.add("state {name}\n at Top\n enter e\n undo u\n")
    var sides: List<(Text, Bool)> = [(name, true)]
    if each(false, true) {
      opposite = each(names)
      site.add(" opposite {opposite}\n")
      sides.push((opposite, false))
    }

    for (words, is_entered) in sides {
      meanings.push((words.lower_ascii(), Need { state, is_entered }))
      meanings.push(("not {words.lower_ascii()}", Need { state, is_entered: not is_entered }))
    }
  }

  if meanings.any(one => meanings.any(other => one.0 == other.0 and one.1 != other.1)) {
    expect mistake_in(site).contains(": there's already a state named ")
  } else {
    needs = meanings.map(((words, _)) => "\n needs {words}").join("")
    expect described("{site}task t\n at Top\n step s{needs}").procedures[2].holds
      == meanings.map(((_, need)) => need)
  }
}

test "a no-break space doesn't let a state be declared twice" {
  expect mistake_in("state rotor locked\nstate rotor\u{a0}locked")
    .starts_with("f:2: there's already a state")
}

test "names that differ only in what can't be seen are one name" {
  twin = each(
    "på\u{a0}lås",
    "på\u{202f}lås",
    "på \u{2003}lås",
    "på lås\u{200b}",
    "på \u{2060} lås",
    "på l\u{ad}ås",
    "\u{feff}på lås",
    "pa\u{30a} lås",
  )
  for declaration in ["level _: 1 m", "tool _", "consumable _", "state _", "task _", "visit _"] {
    twice = "{declaration.replace("_", "på lås")}\n{declaration.replace("_", twin)}"
    expect mistake_in(twice).starts_with("f:2: there's already a ")
  }

  state = "state på lås\n at Top\n enter e\n undo u"
  expect described("{state}\ntask t\n at Top\n needs not {twin}\n step s").procedures[1].holds
    == [Need { state: 0, is_entered: false }]
}

expect mistake_in("tool på lås\ntool pålås\ntool pa las") == "none"

test "no line is passed over" {
  expect mistake_in("needs x").starts_with("f:1: expected level, ")
  expect mistake_in("task t\n need x") == "f:2: 'need' doesn't belong under 'task'"
  expect mistake_in("task t\n at Top\n  needs x") == "f:3: 'needs' doesn't belong under 'at'"
  expect mistake_in("task t\n step s\n  step u") == "f:3: 'step' doesn't belong under 'step'"
  expect mistake_in("task t\n at Top\n at Yaw\n step s") == "f:3: there's already an 'at' line"
  expect mistake_in("task t\n at Top\n step s\nvisit a\n task t\n task t")
    == "f:6: the visit already has 't'"
}

test "every keyword is refused wherever it wouldn't be read" {
  (above, parent, allowed) = each(
    ("task t\n", "task", "at needs uses keeps step"),
    ("state a\n", "state", "opposite at needs uses keeps enter undo"),
    ("task t\n step s\n ", "step", "at needs uses takes"),
    ("state a\n enter e\n ", "enter", "at needs uses takes"),
    ("state a\n at Top\n enter e\n undo u\n ", "undo", "at needs uses takes"),
    ("visit a\n", "visit", "task must window break ascent descent"),
    ("visit a\n break 1 min by 08:00\n ", "break", ""),
    ("visit a\n must t\n ", "must", ""),
    ("visit a\n window 08:00-09:00\n ", "window", ""),
    ("visit a\n ascent 1 s/m\n ", "ascent", ""),
    ("descent 1 s/m\n", "descent", ""),
    ("visit a\n task t\n ", "task", ""),
    ("task t\n needs a\n ", "needs", ""),
    ("level L: 1 m\n", "level", "needs"),
    ("level L: 1 m\n needs a\n ", "needs", ""),
    ("tool jack\n", "tool", ""),
    ("consumable rag\n", "consumable", ""),
  )
  keywords = """
    level tool consumable state task visit opposite at needs uses keeps step enter undo
    takes must window break ascent descent
    """
  for keyword in keywords.words() {
    mistake = mistake_in("{above} {keyword} x")
    expect mistake.ends_with("'{keyword}' doesn't belong under '{parent}'")
      != allowed.words().has(keyword)
  }
}

test "a state has no step on a level that names it, either way round" {
  need = each("open", "not open", "shut", "not shut", "OPEN")
  (steps, line) = each(
    (" at Hub\n enter e\n undo u", 4),
    (" at Top\n enter e\n undo u\n  at Hub", 5),
    (" at Top\n undo u\n  at Hub\n enter e", 4),
    (" at Top\n enter e\n undo u\n enter f\n  at Hub\n enter g", 6),
  )
  site = "state open\n opposite shut\n{steps}\nstate lit\n at Top\n enter e\n undo u"
  hub = "level Hub: 1 m\n needs lit"
  expect mistake_in("{site}\n{hub}") == "none"
  expect mistake_in("{site}\n{hub}\n needs {need}")
    == "f:{line}: 'open' can't be changed at 'Hub', whose needs name it"
}

test "a turbine's name has neither kind of slash" {
  expect mistake_in(each("visit a/b", `visit a\b`)).starts_with("f:1: a turbine's name can't")
}

test "every '#' in a turbine's name is followed directly by a digit" {
  name =
    each("#", "a#", "a #b", "a # 3", "a ##3", "a #3 # b/c", "a #\u{663}", "a #\u{ad}3", "a #-3")
  expect mistake_in("visit {name}\nvisit {name}").starts_with("f:1: a comment needs its own line")
}

test "a turbine may be numbered with '#', and other lines may have any" {
  name = each("WTG #3", "#0", "Row#9 #12b")
  found = described("task t # u\n at Top\n step s # t\nvisit {name}\n task t # u")
  expect found.visits[0].turbine == name
  expect found.procedures[0].name == "t # u" and found.procedures[0].steps[0].text == "s # t"
}

test "nothing may be left out" {
  expect mistake_in("task t") == "f:1: 't' has no 'step' line"
  expect mistake_in("visit a") == "f:1: 'a' has no 'task' line"
  expect mistake_in("state a\n at Top\n enter e") == "f:1: 'a' has no 'undo' line"
  expect mistake_in("task t\n step s") == "f:2: neither the step nor its task has an 'at' line"
}

test "a height is a number of metres" {
  height = each("", ": 5", ": 5 ft", ": 5 mm", ": 1,5 m", ": 1000.01 m", ": 0.001 m")
  expect mistake_in("level L{height}").starts_with("f:1: expected a name and a height")
}

test "any kind of step may say how long it takes" {
  found = described("""
    state a
      at Top
      undo u
        takes 1440 min
      enter e
        takes 1 min
    task t
      at Top
      step timed
        takes  15  min
      step untimed
    """)
  expect found.procedures[0].steps.map(step => step.takes) == [1, 1440]
  expect found.procedures[1].steps.map(step => step.takes) == [15, none]
}

test "a step takes whole minutes, from 1 to 1440" {
  wrong_numbers = ["0", "1441", "-5", "+5", "1.5", "15.0", "1e2", "99999999999999999999"]
  wrong_units: List<Text> = ["15", "min", "15min", "15 mins", "1 h", "15 min each", "1 5 min"]
  for measure in wrong_numbers.map(number => "{number} min") + wrong_units {
    expect mistake_in("task t\n at Top\n step s\n  takes {measure}")
      == "f:4: expected whole minutes from 1 to 1440, as in 'takes 15 min'"
  }
}

expect mistake_in("task t\n at Top\n step s\n  takes 5 min\n  takes 5 min")
  == "f:5: there's already a 'takes' line"
