import ./catalog { Meal }
import ./helpers { described, lines_of }

// Times a task that spends a minute at each of three heights.
fn timed(heights: [Str], ascent: Int, descent: Int, meal: Meal? = none) -> Timetable {
  levels = "level a: {heights[0]} m\nlevel b: {heights[1]} m\nlevel c: {heights[2]} m"
  steps = ["a", "b", "c"].map(name => " step {name}\n  at {name}\n  takes 1 min")
  sample = described("{levels}\ntask t\n{steps.join("\n")}")
  list = checklist.check(sample.procedures, [0], lines_of(sample, "a b c"))
  timetable(list, Window { opens: 600, closes: 610, ascent, descent, meal })
}

test "parts of a minute add up before they're rounded" {
  times = timed(["1", "2", "3"], ascent: 10, descent: 10)
  expect times.starts == [601, 602, 603] and times.leaves == 604 and times.minutes_over() == -6
}

test "a hundredth of a second counts" {
  expect timed(["0", "0", "210"], ascent: 1, descent: 1).minutes_over() == 0
  expect timed(["0", "0", "210.01"], ascent: 1, descent: 1).minutes_over() == 1
  expect timed(["0", "0.01", "0.01"], ascent: 1, descent: 1).starts == [600, 602, 603]
}

test "leaving from below the boarding level is an ascent" {
  times = timed(["0", "0", "-10"], ascent: 60, descent: 6)
  expect times.starts == [600, 601, 603] and times.leaves == 614
}

test "the clock doesn't start again at midnight" {
  expect timed(["1000", "-1000", "1000"], ascent: 600, descent: 600).minutes_over() == 59_993
}

// At a second for each metre, with half an hour's break.
fn with_meal(heights: [Str], due: Int) -> Timetable {
  timed(heights, ascent: 1, descent: 1, meal: Meal { minutes: 30, due })
}

test "a break follows the last step that ends by its time, and moves all that's later" {
  // With no break, the steps end at 602, 603 and 605, and the crew leaves at 607.
  (due, lines_before, start, starts) = each(
    (600, 0, 600, [631, 632, 634]),
    (601, 0, 600, [631, 632, 634]),
    (602, 1, 602, [601, 632, 634]),
    (603, 2, 603, [601, 602, 634]),
    (604, 2, 603, [601, 602, 634]),
    (605, 3, 605, [601, 602, 604]),
    (606, 3, 605, [601, 602, 604]),
  )
  times = with_meal(["60", "60", "120"], due)
  expect times.meal_break == Break { lines_before, start, minutes: 30 }
  expect times.starts == starts and times.leaves == 637
}

test "a crew that leaves by the break's time takes none" {
  times = with_meal(["60", "60", "120"], due: each(607, 610))
  expect times.meal_break is none and times.starts == [601, 602, 604] and times.leaves == 607
}

test "a hundredth of a second decides where a break goes, and whether there is one" {
  expect with_meal(["0", "0", "0"], due: 602).meal_break?.lines_before == 2
  expect with_meal(["0", "0.01", "0"], due: 602).meal_break?.lines_before == 1
  expect with_meal(["0", "0", "30"], due: 604).meal_break is none
  expect with_meal(["0", "0", "30.01"], due: 604).meal_break
    == Break { lines_before: 3, start: 604, minutes: 30 }
}
