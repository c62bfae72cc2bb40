import ../helpers { described, mistake_in }

const timed_tasks =
  "task t\n at Top\n step s\n  takes 1 min\ntask u\n at Top\n step s\n  takes 1 min"

const paces = "ascent 10 s/m\ndescent 6 s/m"

test "a visit has its window and its musts, and overrides only the paces that it gives" {
  visits = described("""
    visit A
      task u
      descent 600 s/m
      must t
      window 00:00-23:59
    visit B
      window 08:30-08:31
      ascent 1 s/m
      task t
    visit C
      ascent 3 s/m
      must u
    {timed_tasks}
    {paces}
    """).visits
  expect visits.map(visit => "{visit.tasks} {visit.musts}") == ["[1, 0] [0]", "[0] []", "[1] [1]"]
  expect visits[0].window == Window { opens: 0, closes: 1439, ascent: 10, descent: 600 }
  expect visits[1].window == Window { opens: 510, closes: 511, ascent: 1, descent: 6 }
  expect visits[2].window is none
}

fn mistake_in_visit(lines: Str) -> Text { mistake_in("visit a\n task t\n{lines}\n{timed_tasks}") }

test "a window is two times of one day, in order" {
  hours = each(
    "08:30",
    "08:30-",
    "8:30-13:00",
    "08:30-13:0",
    "08:30-24:00",
    "08:60-13:00",
    "08:30 - 13:00",
    "08:30–13:00",
    "08.30-13.00",
    "+8:30-13:00",
    "08:30:00-13:00:00",
    "08:30-13:00-14:00",
  )
  expect mistake_in_visit(" window {hours}\n{paces}").starts_with("f:3: expected two times")
  expect mistake_in_visit(" window 08:30-{each("08:30", "08:29", "00:00")}\n{paces}")
    == "f:3: a window has to end after it begins"
}

test "a pace is whole seconds per metre, from 1 to 600, even if no window uses it" {
  keyword = each("ascent", "descent", " ascent", " descent")
  pace = each("0 s/m", "601 s/m", "1.5 s/m", "-1 s/m", "10", "10s/m", "10 m/s")
  expect mistake_in_visit("{keyword} {pace}").starts_with("f:3: expected whole seconds per metre")
}

test "a window, a pace or a task is given once in one place" {
  (line, named) = each(
    (" window 08:00-09:00", "a 'window'"),
    (" ascent 1 s/m", "an 'ascent'"),
    (" descent 1 s/m", "a 'descent'"),
    ("ascent 1 s/m", "an 'ascent'"),
    ("descent 1 s/m", "a 'descent'"),
  )
  expect mistake_in_visit("{line}\n{line}") == "f:4: there's already {named} line"
  expect mistake_in_visit(" must T") == "f:3: the visit already has 'T'"
}

test "a window needs a task and both paces, and another visit's paces don't count" {
  window = " window 08:00-09:00"
  expect mistake_in("visit a\n{window}\n{paces}") == "f:1: 'a' has no 'task' line"
  expect mistake_in_visit("{window}\n descent 1 s/m\nvisit b\n task t\n ascent 1 s/m")
    == "f:3: a window needs a pace such as 'ascent 10 s/m'"
  expect mistake_in_visit("{window}\nascent 1 s/m")
    == "f:3: a window needs a pace such as 'descent 6 s/m'"
}

test "a window needs times for its own tasks, and for every state" {
  (untimed, line) = each(
    (" task v\ntask v\n at Top\n step r\n  takes 1 min\n step s", 9),
    (" must v\ntask v\n at Top\n step s", 7),
    ("state unused\n at Top\n enter e\n  takes 1 min\n undo u", 8),
    ("state unused\n at Top\n undo u\n  takes 1 min\n enter e", 8),
  )
  expect mistake_in_visit("{untimed}\nvisit b\n task t\n window 08:00-09:00\n{paces}")
    .starts_with(if untimed.starts_with("state") { "f:{line - 1}: " } else { "none" })
  expect mistake_in_visit(untimed) == "none"
  expect mistake_in_visit(" window 08:00-09:00\n{untimed}\n{paces}")
    == "f:{line}: the step needs a 'takes' line, since 'a' has a window"
}

test "of a state's untimed steps, the first in the file is reported, even if it's an undo" {
  expect mistake_in_visit(" window 08:00-09:00\nstate s\n at Top\n undo u\n enter e\n{paces}")
    .starts_with("f:6: the step needs a 'takes' line")
}

test "a break may be due at either end of its window, and is its own visit's alone" {
  (written, meal) = each(
    ("1 min by 08:30", Meal { minutes: 1, due: 510 }),
    ("1440  min  by  15:00", Meal { minutes: 1440, due: 900 }),
  )
  visits = described("""
    visit A
      break {written}
      task t
      window 08:30-15:00
    visit B
      window 08:30-15:00
      task t
    {timed_tasks}
    {paces}
    """).visits
  expect visits.map(visit => visit.window?.meal) == [meal, none]
}

fn mistake_in_break(written: Str) -> Text {
  mistake_in_visit(" break {written}\n window 08:30-15:00\n{paces}")
}

test "a break has minutes as a step does, and a time as a window does" {
  lengths = ["0 min", "1441 min", "-5 min", "+5 min", "30.0 min", "30min", "30", "1 h", ""]
  times = ["9:00", "12:0", "12:60", "24:00", "12.00", "12:00:00", "12:00 by 13:00", "noon", ""]
  others: List<Text> = ["30 min", "30 min at 12:00", "30 min 12:00", "12:00 by 30 min"]
  for written in lengths.map(length => "{length} by 12:00")
      + times.map(time => "30 min by {time}")
      + others {
    expect mistake_in_break(written)
      == "f:3: expected whole minutes from 1 to 1440 and a time, as in 'break 30 min by 12:00'"
  }
}

test "a break needs a window, and a time within it" {
  expect mistake_in_visit(" break 30 min by 12:00")
    == "f:3: a break needs its visit to have a window"
  expect mistake_in_break("30 min by {each("00:00", "08:29", "15:01", "23:59")}")
    == "f:3: a break's time has to be within the window"
}

test "of two breaks the second is refused, whatever is wrong with the first" {
  first = each("30 min by 12:00", "30 min by 07:00", "soon")
  window = each("", " window 08:30-15:00")
  expect mistake_in_visit(" break {first}\n break 30 min by 12:00\n{window}\n{paces}")
    == "f:4: there's already a 'break' line"
}
