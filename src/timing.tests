import ./helpers { described, lines_of }

// Times a task that spends a minute at each of three heights.
fn timed(heights: [Str], ascent: Int, descent: Int) -> Timetable {
  levels = "level a: {heights[0]} m\nlevel b: {heights[1]} m\nlevel c: {heights[2]} m"
  steps = ["a", "b", "c"].map(name => " step {name}\n  at {name}\n  takes 1 min")
  sample = described("{levels}\ntask t\n{steps.join("\n")}")
  list = checklist.check(sample.procedures, [0], lines_of(sample, "a b c"))
  timetable(list, Window { opens: 600, closes: 610, ascent, descent })
}

test "parts of a minute add up before they're rounded" {
  times = timed(["1", "2", "3"], ascent: 10, descent: 10)
  expect times.starts == [601, 602, 603] and times.leaves == 604 and times.minutes_over() == -6
}

test "a hundredth of a second counts" {
  expect timed(["0", "0", "210"], ascent: 1, descent: 1).minutes_over() == 0
  expect timed(["0", "0", "210.01"], ascent: 1, descent: 1).minutes_over() == 1
  expect timed(["0", "0.01", "0.01"], ascent: 1, descent: 1).starts == [600, 602, 603]
}

test "leaving from below the boarding level is an ascent" {
  times = timed(["0", "0", "-10"], ascent: 60, descent: 6)
  expect times.starts == [600, 601, 603] and times.leaves == 614
}

test "the clock doesn't start again at midnight" {
  expect timed(["1000", "-1000", "1000"], ascent: 600, descent: 600).minutes_over() == 59_993
}
