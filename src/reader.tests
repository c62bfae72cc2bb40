import random
import ./helpers { described }
import ./model
import ./writer

test "reads states, tasks and visits, in any order and any case" {
  found = described("""
    visit A1
      task SMØR
    task Smør
      at top
      step Grease
      step Spin
        at Pit
        needs free
      needs not free
    state locked
      opposite free
      at Top
      undo Unpin
      enter Pin
    level Pit: -4.5m
    """)
  top = Level { name: "Top", height: 100 }
  pit = Level { name: "Pit", height: -4.5 }
  expect found.visits == [Visit { turbine: "A1", tasks: [0] }]
  expect found.procedures[0] == Procedure {
    name: "Smør",
    kind: :task,
    holds: [Need { state: 1, is_entered: true }],
    steps: [
      Step { text: "Grease", level: top },
      Step { text: "Spin", level: pit, needs: [Need { state: 1, is_entered: false }] },
    ],
  }

  expect found.procedures[1] == Procedure {
    name: "locked",
    kind: :state(1, "free"),
    steps: [Step { text: "Pin", level: top }, Step { text: "Unpin", level: top }],
  }
}

test "a state's enter lines keep their order, and so do its undo lines" {
  state = described("""
    state isolated
      at Top
      enter open
      undo unearth
      enter lock
      undo unlock
      undo close
    """).procedures[0]
  expect state.steps.map(step => step.text).join(" ") == "open lock unearth unlock close"
  expect state.kind == :state(2, "not isolated")
}

test "a level's needs are written as anywhere else, and may come after the steps on it" {
  step = described("""
    state locked
      opposite free
      at Top
      enter Pin
      undo Unpin
    task Look
      at Hub
      step Look
    level Hub: 97.5 m
      needs LIT
      needs free
      needs not lit
      needs not free
    state lit
      at Top
      enter On
      undo Off
    """).procedures[1].steps[0]
  locked = Need { state: 0, is_entered: true }
  lit = Need { state: 2, is_entered: true }
  expect step.level.needs == [lit, locked.opposite(), lit.opposite(), locked]
}

test "a random visit is read back just as it was written" (seed: u32) {
  var rng = random.new(seed)
  sample = model.random_visit_with_items(seed)
  written = Catalog {
    procedures: sample.procedures,
    visits: [
      Visit { turbine: "A1", tasks: sample.tasks },
      Visit { turbine: "A2", tasks: sample.tasks[1..].reversed() },
    ],
  }

  expect described(writer.declarations(edit rng, written).join("\n")) == written
}

fn mistake_in(text: Str) -> Text {
  _ = described(text) catch mistake { return "{mistake.place}: {mistake.message}" }
  "none"
}

test "names have to be declared, and only once" {
  expect mistake_in("level top: 3 m") == "f:1: there's already a level named 'top'"
  expect mistake_in("level : 3 m") == "f:1: a level needs a name"
  expect mistake_in("state a\nstate b\n opposite a") == "f:3: there's already a state named 'a'"
  expect mistake_in("visit a\nvisit A") == "f:2: there's already a visit named 'A'"
  expect mistake_in("visit a\n task t") == "f:2: there's no task named 't'"
  expect mistake_in("task t\n needs x") == "f:2: there's no state named 'x'"
  expect mistake_in("level Unused: 3 m\n needs x") == "f:2: there's no state named 'x'"
  expect mistake_in("task t\n at Hub\n step s\n  at Top") == "f:2: there's no level named 'Hub'"
}

test "states are refused just if a name could mean two things, and otherwise each name works" {
  names: List<Text> = ["a", "not a", "NOT not A", "b", "not b"]
  var site = "", meanings = List<(Text, Need)>()
  for state in 0..2 {
    name = each(names)
    site.add("state {name}\n at Top\n enter e\n undo u\n")
    var sides: List<(Text, Bool)> = [(name, true)]
    if each(false, true) {
      opposite = each(names)
      site.add(" opposite {opposite}\n")
      sides.push((opposite, false))
    }

    for (words, is_entered) in sides {
      meanings.push((words.lower_ascii(), Need { state, is_entered }))
      meanings.push(("not {words.lower_ascii()}", Need { state, is_entered: not is_entered }))
    }
  }

  if meanings.any(one => meanings.any(other => one.0 == other.0 and one.1 != other.1)) {
    expect mistake_in(site).contains(": there's already a state named ")
  } else {
    needs = meanings.map(((words, _)) => "\n needs {words}").join("")
    expect described("{site}task t\n at Top\n step s{needs}").procedures[2].holds
      == meanings.map(((_, need)) => need)
  }
}

test "a no-break space doesn't let a state be declared twice" {
  expect mistake_in("state rotor locked\nstate rotor\u{a0}locked")
    .starts_with("f:2: there's already a state")
}

test "names that differ only in what can't be seen are one name" {
  twin = each(
    "på\u{a0}lås",
    "på\u{202f}lås",
    "på \u{2003}lås",
    "på lås\u{200b}",
    "på \u{2060} lås",
    "på l\u{ad}ås",
    "\u{feff}på lås",
    "pa\u{30a} lås",
  )
  for declaration in ["level _: 1 m", "tool _", "consumable _", "state _", "task _", "visit _"] {
    twice = "{declaration.replace("_", "på lås")}\n{declaration.replace("_", twin)}"
    expect mistake_in(twice).starts_with("f:2: there's already a ")
  }

  state = "state på lås\n at Top\n enter e\n undo u"
  expect described("{state}\ntask t\n at Top\n needs not {twin}\n step s").procedures[1].holds
    == [Need { state: 0, is_entered: false }]
}

expect mistake_in("tool på lås\ntool pålås\ntool pa las") == "none"

test "no line is passed over" {
  expect mistake_in("needs x").starts_with("f:1: expected level, ")
  expect mistake_in("task t\n need x") == "f:2: 'need' doesn't belong under 'task'"
  expect mistake_in("task t\n at Top\n  needs x") == "f:3: 'needs' doesn't belong under 'at'"
  expect mistake_in("task t\n step s\n  step u") == "f:3: 'step' doesn't belong under 'step'"
  expect mistake_in("task t\n at Top\n at Yaw\n step s") == "f:3: there's already an 'at' line"
  expect mistake_in("task t\n at Top\n step s\nvisit a\n task t\n task t")
    == "f:6: the visit already has 't'"
}

test "every keyword is refused wherever it wouldn't be read" {
  (above, parent, allowed) = each(
    ("task t\n", "task", "at needs uses keeps step"),
    ("state a\n", "state", "opposite at needs uses keeps enter undo"),
    ("task t\n step s\n ", "step", "at needs uses takes"),
    ("state a\n enter e\n ", "enter", "at needs uses takes"),
    ("state a\n at Top\n enter e\n undo u\n ", "undo", "at needs uses takes"),
    ("visit a\n", "visit", "task must window break ascent descent"),
    ("visit a\n break 1 min by 08:00\n ", "break", ""),
    ("visit a\n must t\n ", "must", ""),
    ("visit a\n window 08:00-09:00\n ", "window", ""),
    ("visit a\n ascent 1 s/m\n ", "ascent", ""),
    ("descent 1 s/m\n", "descent", ""),
    ("visit a\n task t\n ", "task", ""),
    ("task t\n needs a\n ", "needs", ""),
    ("level L: 1 m\n", "level", "needs"),
    ("level L: 1 m\n needs a\n ", "needs", ""),
    ("tool jack\n", "tool", ""),
    ("consumable rag\n", "consumable", ""),
  )
  keywords = """
    level tool consumable state task visit opposite at needs uses keeps step enter undo
    takes must window break ascent descent
    """
  for keyword in keywords.words() {
    mistake = mistake_in("{above} {keyword} x")
    expect mistake.ends_with("'{keyword}' doesn't belong under '{parent}'")
      != allowed.words().has(keyword)
  }
}

test "a state has no step on a level that names it, either way round" {
  need = each("open", "not open", "shut", "not shut", "OPEN")
  (steps, line) = each(
    (" at Hub\n enter e\n undo u", 4),
    (" at Top\n enter e\n undo u\n  at Hub", 5),
    (" at Top\n undo u\n  at Hub\n enter e", 4),
    (" at Top\n enter e\n undo u\n enter f\n  at Hub\n enter g", 6),
  )
  site = "state open\n opposite shut\n{steps}\nstate lit\n at Top\n enter e\n undo u"
  hub = "level Hub: 1 m\n needs lit"
  expect mistake_in("{site}\n{hub}") == "none"
  expect mistake_in("{site}\n{hub}\n needs {need}")
    == "f:{line}: 'open' can't be changed at 'Hub', whose needs name it"
}

test "a turbine's name has neither kind of slash" {
  expect mistake_in(each("visit a/b", `visit a\b`)).starts_with("f:1: a turbine's name can't")
}

test "every '#' in a turbine's name is followed directly by a digit" {
  name =
    each("#", "a#", "a #b", "a # 3", "a ##3", "a #3 # b/c", "a #\u{663}", "a #\u{ad}3", "a #-3")
  expect mistake_in("visit {name}\nvisit {name}").starts_with("f:1: a comment needs its own line")
}

test "a turbine may be numbered with '#', and other lines may have any" {
  name = each("WTG #3", "#0", "Row#9 #12b")
  found = described("task t # u\n at Top\n step s # t\nvisit {name}\n task t # u")
  expect found.visits[0].turbine == name
  expect found.procedures[0].name == "t # u" and found.procedures[0].steps[0].text == "s # t"
}

test "nothing may be left out" {
  expect mistake_in("task t") == "f:1: 't' has no 'step' line"
  expect mistake_in("visit a") == "f:1: 'a' has no 'task' line"
  expect mistake_in("state a\n at Top\n enter e") == "f:1: 'a' has no 'undo' line"
  expect mistake_in("task t\n step s") == "f:2: neither the step nor its task has an 'at' line"
}

test "a height is a number of metres" {
  height = each("", ": 5", ": 5 ft", ": 5 mm", ": 1,5 m", ": 1000.01 m", ": 0.001 m")
  expect mistake_in("level L{height}").starts_with("f:1: expected a name and a height")
}

const stores = "tool jack\ntool lamp\nconsumable grease: kg\nconsumable rag"

fn listed(amounts: [Amount]) -> Text {
  amounts.map(amount => "{amount.item.name} {amount.quantity}").join(", ")
}

test "every step uses its task's tools, and may use more" {
  task = described("""
    task t
      at Top
      keeps jack
      uses jack: 2
      uses lamp: 2
      step a
      step b
        uses jack: 3
        uses lamp
        uses grease: 0.25 kg
        uses rag: 4
    {stores}
    """).procedures[0]
  expect listed(task.keeps) == "jack 1.000"
  expect listed(task.steps[0].uses) == "jack 2.000, lamp 2.000"
  expect listed(task.steps[1].uses) == "jack 3.000, lamp 2.000, grease 0.250, rag 4.000"
}

test "a state's tools are in hand both to enter it and to undo it" {
  state = described("state a\n at Top\n uses jack: 2\n enter e\n undo u\n{stores}").procedures[0]
  expect state.steps.map(step => listed(step.uses)) == ["jack 2.000", "jack 2.000"]
}

fn mistake_in_step(lines: Str) -> Text { mistake_in("task t\n at Top\n step s\n{lines}\n{stores}") }

test "a quantity is positive, exact and in range" {
  number = each("0", "-1", "0,5", "1,000", "0.0005", "1000001", "99999999999999999999")
  expect mistake_in_step("  uses grease: {number} kg").starts_with("f:4: expected a number")
}

test "the ends of the ranges are accepted" {
  expect mistake_in_step("  uses grease: 0.001 kg\n  uses rag: 1000000") == "none"
  expect mistake_in("level Low: -1000 m\nlevel High: 1000 m") == "none"
}

test "units have to match, so that sums mean something" {
  expect mistake_in_step(each("  uses grease", "  uses grease: 1", "  uses grease: 400 g"))
    == "f:4: 'grease' takes a quantity in kg"
  expect mistake_in_step("  uses rag: 1 box") == "f:4: 'rag' has no unit"
  expect mistake_in_step(each("  uses jack: 1.5", "  uses jack: 1 pair"))
    == "f:4: 'jack' is a tool, so it takes a whole number and no unit"
  expect mistake_in("tool jack: t") == "f:1: a tool has no unit, and its name has no colon"
  expect mistake_in("consumable oil:") == "f:1: expected a unit after the colon"
}

test "only an item that has a unit may be a fraction, wherever it's named" {
  (line, unit) = each(
    ("task t\n at Top\n step s\n  uses rag", ""),
    ("task t\n at Top\n step s\n  uses jack", ""),
    ("task t\n at Top\n step s\n  uses grease", " kg"),
    ("task t\n at Top\n step s\n uses jack", ""),
    ("task t\n at Top\n step s\n keeps jack", ""),
    ("state a\n at Top\n undo u\n enter e\n  uses rag", ""),
    ("state a\n at Top\n enter e\n undo u\n  uses rag", ""),
  )
  for whole in ["2", "2.0", "+2", "1.000", "1e3", "1.5e1"] {
    expect mistake_in("{line}: {whole}{unit}\n{stores}") == "none"
  }

  for fraction in ["0.5", "0.001", "1.001", "999999.999", "5e-1"] {
    mistake = mistake_in("{line}: {fraction}{unit}\n{stores}")
    if unit.is_empty() {
      expect mistake.starts_with("f:{line.lines().size}: ") and mistake.contains("a whole number")
    } else {
      expect mistake == "none"
    }
  }
}

test "an amount that could be counted in two ways is refused" {
  expect mistake_in_step("  uses rag\n  uses rag") == "f:5: 'rag' is listed twice"
  expect mistake_in_step(each(" uses rag", " keeps rag"))
    == "f:4: 'rag' is a consumable, so it goes under the step that uses it up"
}

test "any kind of step may say how long it takes" {
  found = described("""
    state a
      at Top
      undo u
        takes 1440 min
      enter e
        takes 1 min
    task t
      at Top
      step timed
        takes  15  min
      step untimed
    """)
  expect found.procedures[0].steps.map(step => step.takes) == [1, 1440]
  expect found.procedures[1].steps.map(step => step.takes) == [15, none]
}

test "a step takes whole minutes, from 1 to 1440" {
  wrong_numbers = ["0", "1441", "-5", "+5", "1.5", "15.0", "1e2", "99999999999999999999"]
  wrong_units: List<Text> = ["15", "min", "15min", "15 mins", "1 h", "15 min each", "1 5 min"]
  for measure in wrong_numbers.map(number => "{number} min") + wrong_units {
    expect mistake_in_step("  takes {measure}")
      == "f:4: expected whole minutes from 1 to 1440, as in 'takes 15 min'"
  }
}

expect mistake_in_step("  takes 5 min\n  takes 5 min") == "f:5: there's already a 'takes' line"

const timed_tasks =
  "task t\n at Top\n step s\n  takes 1 min\ntask u\n at Top\n step s\n  takes 1 min"

const paces = "ascent 10 s/m\ndescent 6 s/m"

test "a visit has its window and its musts, and overrides only the paces that it gives" {
  visits = described("""
    visit A
      task u
      descent 600 s/m
      must t
      window 00:00-23:59
    visit B
      window 08:30-08:31
      ascent 1 s/m
      task t
    visit C
      ascent 3 s/m
      must u
    {timed_tasks}
    {paces}
    """).visits
  expect visits.map(visit => "{visit.tasks} {visit.musts}") == ["[1, 0] [0]", "[0] []", "[1] [1]"]
  expect visits[0].window == Window { opens: 0, closes: 1439, ascent: 10, descent: 600 }
  expect visits[1].window == Window { opens: 510, closes: 511, ascent: 1, descent: 6 }
  expect visits[2].window is none
}

fn mistake_in_visit(lines: Str) -> Text { mistake_in("visit a\n task t\n{lines}\n{timed_tasks}") }

test "a window is two times of one day, in order" {
  hours = each(
    "08:30",
    "08:30-",
    "8:30-13:00",
    "08:30-13:0",
    "08:30-24:00",
    "08:60-13:00",
    "08:30 - 13:00",
    "08:30–13:00",
    "08.30-13.00",
    "+8:30-13:00",
    "08:30:00-13:00:00",
    "08:30-13:00-14:00",
  )
  expect mistake_in_visit(" window {hours}\n{paces}").starts_with("f:3: expected two times")
  expect mistake_in_visit(" window 08:30-{each("08:30", "08:29", "00:00")}\n{paces}")
    == "f:3: a window has to end after it begins"
}

test "a pace is whole seconds per metre, from 1 to 600, even if no window uses it" {
  keyword = each("ascent", "descent", " ascent", " descent")
  pace = each("0 s/m", "601 s/m", "1.5 s/m", "-1 s/m", "10", "10s/m", "10 m/s")
  expect mistake_in_visit("{keyword} {pace}").starts_with("f:3: expected whole seconds per metre")
}

test "a window, a pace or a task is given once in one place" {
  (line, named) = each(
    (" window 08:00-09:00", "a 'window'"),
    (" ascent 1 s/m", "an 'ascent'"),
    (" descent 1 s/m", "a 'descent'"),
    ("ascent 1 s/m", "an 'ascent'"),
    ("descent 1 s/m", "a 'descent'"),
  )
  expect mistake_in_visit("{line}\n{line}") == "f:4: there's already {named} line"
  expect mistake_in_visit(" must T") == "f:3: the visit already has 'T'"
}

test "a window needs a task and both paces, and another visit's paces don't count" {
  window = " window 08:00-09:00"
  expect mistake_in("visit a\n{window}\n{paces}") == "f:1: 'a' has no 'task' line"
  expect mistake_in_visit("{window}\n descent 1 s/m\nvisit b\n task t\n ascent 1 s/m")
    == "f:3: a window needs a pace such as 'ascent 10 s/m'"
  expect mistake_in_visit("{window}\nascent 1 s/m")
    == "f:3: a window needs a pace such as 'descent 6 s/m'"
}

test "a window needs times for its own tasks, and for every state" {
  (untimed, line) = each(
    (" task v\ntask v\n at Top\n step r\n  takes 1 min\n step s", 9),
    (" must v\ntask v\n at Top\n step s", 7),
    ("state unused\n at Top\n enter e\n  takes 1 min\n undo u", 8),
    ("state unused\n at Top\n undo u\n  takes 1 min\n enter e", 8),
  )
  expect mistake_in_visit("{untimed}\nvisit b\n task t\n window 08:00-09:00\n{paces}")
    .starts_with(if untimed.starts_with("state") { "f:{line - 1}: " } else { "none" })
  expect mistake_in_visit(untimed) == "none"
  expect mistake_in_visit(" window 08:00-09:00\n{untimed}\n{paces}")
    == "f:{line}: the step needs a 'takes' line, since 'a' has a window"
}

test "of a state's untimed steps, the first in the file is reported, even if it's an undo" {
  expect mistake_in_visit(" window 08:00-09:00\nstate s\n at Top\n undo u\n enter e\n{paces}")
    .starts_with("f:6: the step needs a 'takes' line")
}

test "a break may be due at either end of its window, and is its own visit's alone" {
  (written, meal) = each(
    ("1 min by 08:30", Meal { minutes: 1, due: 510 }),
    ("1440  min  by  15:00", Meal { minutes: 1440, due: 900 }),
  )
  visits = described("""
    visit A
      break {written}
      task t
      window 08:30-15:00
    visit B
      window 08:30-15:00
      task t
    {timed_tasks}
    {paces}
    """).visits
  expect visits.map(visit => visit.window?.meal) == [meal, none]
}

fn mistake_in_break(written: Str) -> Text {
  mistake_in_visit(" break {written}\n window 08:30-15:00\n{paces}")
}

test "a break has minutes as a step does, and a time as a window does" {
  lengths = ["0 min", "1441 min", "-5 min", "+5 min", "30.0 min", "30min", "30", "1 h", ""]
  times = ["9:00", "12:0", "12:60", "24:00", "12.00", "12:00:00", "12:00 by 13:00", "noon", ""]
  others: List<Text> = ["30 min", "30 min at 12:00", "30 min 12:00", "12:00 by 30 min"]
  for written in lengths.map(length => "{length} by 12:00")
      + times.map(time => "30 min by {time}")
      + others {
    expect mistake_in_break(written)
      == "f:3: expected whole minutes from 1 to 1440 and a time, as in 'break 30 min by 12:00'"
  }
}

test "a break needs a window, and a time within it" {
  expect mistake_in_visit(" break 30 min by 12:00")
    == "f:3: a break needs its visit to have a window"
  expect mistake_in_break("30 min by {each("00:00", "08:29", "15:01", "23:59")}")
    == "f:3: a break's time has to be within the window"
}

test "of two breaks the second is refused, whatever is wrong with the first" {
  first = each("30 min by 12:00", "30 min by 07:00", "soon")
  window = each("", " window 08:30-15:00")
  expect mistake_in_visit(" break {first}\n break 30 min by 12:00\n{window}\n{paces}")
    == "f:4: there's already a 'break' line"
}
