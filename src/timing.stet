// Puts clock times on a checklist. The crew boards as the window opens, and stops only for its
// break.
import ./catalog { Height, Procedure, Window }
import ./checklist { Checklist, Line, height_at }

// It begins as the last of the `lines_before` it ends, or on boarding if there are none.
pub data Break { lines_before: Size, start: Int, minutes: Int }

// When each line starts and when the crew leaves, in minutes after midnight, rounded up. They may
// run past the window, and past the day.
pub data Timetable { window: Window, starts: List<Int>, meal_break: Break?, leaves: Int }

// This is negative if there's time to spare. A window closes on a whole minute, so rounding up
// never makes the crew late.
pub fn Timetable.minutes_over(self) -> Int { @leaves - @window.closes }

// The clock counts hundredths of a second, in which a centimetre at any pace is exact.
const ticks_per_minute = 6000

pub fn timetable(list: Checklist, window: Window) -> Timetable {
  claim result.window == window and is_timetable_of(result, list.procedures, list.lines)
  claim feeds_crew(result, list.procedures, list.lines)

  var clock = window.opens * ticks_per_minute, height = catalog.boarding_height
  var starts = List<Int>(), chances: List<Int> = [clock]
  for at, line in list.lines {
    invariant height.units == height_at(list.procedures, list.lines, at - 1)
    invariant clock == time_after(list.procedures, list.lines, window, at)

    invariant chances.size == at + 1
    invariant every count, chance in chances {
      chance == time_after(list.procedures, list.lines, window, count)
    }

    // The clock never runs backward.
    invariant chances.is_sorted()

    // Each start is rounded from the exact clock, so rounding never builds up.
    invariant starts.size == at
    invariant every past, start in starts {
      rounds_up_to(time_on_reaching(list.procedures, list.lines, window, past), start)
        and rounds_up_to(chances[past + 1], start + minutes_at(list.procedures, list.lines, past))
    }

    step = list.step(line)
    clock += travel_ticks(window, height, step.level.height)
    prove clock == time_on_reaching(list.procedures, list.lines, window, at)
    starts.push(clock.ceil_div(ticks_per_minute))
    clock += step.minutes() * ticks_per_minute
    chances.push(clock)
    height = step.level.height
  }

  clock += travel_ticks(window, height, catalog.boarding_height)

  // A break is whole minutes, so it moves a rounded time just as it does the exact one.
  meal_break = place_break(window, chances, leaves: clock)
  prove if meal_break is some(taken) {
    every past in 0..taken.lines_before { chances[past + 1] <= hundredths_in(taken.start) }
  }

  prove if meal_break is some(taken) {
    every past in 0..taken.lines_before {
      starts[past] + minutes_at(list.procedures, list.lines, past) <= taken.start
    }
  }

  Timetable {
    window,
    starts: List.filled_by(starts.size, at => starts[at] + delay(meal_break, at)),
    meal_break,
    leaves: clock.ceil_div(ticks_per_minute) + delay(meal_break, starts.size),
  }
}

// The crew's `chances` to stop are on boarding, and as each line ends. They and `leaves` are in
// ticks, as they would be with no break.
fn place_break(window: Window, chances: [Int], leaves: Int) -> Break? {
  meal = try window.meal
  due = meal.due * ticks_per_minute
  if leaves <= due { return none }
  lines_before =
    chances.find_last_where(chance => chance <= due) else panic("no break is due before boarding")
  Break {
    lines_before,
    start: chances[lines_before].ceil_div(ticks_per_minute),
    minutes: meal.minutes,
  }
}

// The minutes by which the break puts off a line, or the way out after the last.
fn delay(meal_break: Break?, at: Int) -> Int {
  if meal_break is some(taken) and taken.lines_before <= at { taken.minutes } else { 0 }
}

fn travel_ticks(window: Window, from: Height, to: Height) -> Int {
  if to > from { (to - from).units * window.ascent } else { (from - to).units * window.descent }
}

pub spec fn is_timetable_of(times: Timetable, procedures: [Procedure], lines: [Line]) -> Bool {
  times.starts.size == lines.size
    and is_break_in_place(times, procedures, lines)
    and rounds_up_to(time_with_break(times, procedures, lines, lines.size), times.leaves)
    and every at, start in times.starts {
      rounds_up_to(time_with_break(times, procedures, lines, at), start)
    }
}

// There's a break just if the crew would leave after it's due. It begins as a line ends or on
// boarding, and so splits no step or climb, and no later line would have ended in time.
spec fn is_break_in_place(times: Timetable, procedures: [Procedure], lines: [Line]) -> Bool {
  window = times.window
  meal = window.meal else return times.meal_break is none
  due = hundredths_in(meal.due)
  leaves = time_on_reaching(procedures, lines, window, lines.size)
  taken = times.meal_break else return leaves <= due
  begins = time_after(procedures, lines, window, taken.lines_before)
  taken.minutes == meal.minutes
    and taken.lines_before <= lines.size
    and begins <= due < leaves
    and rounds_up_to(begins, taken.start)
    and every count in taken.lines_before + 1..=lines.size {
      time_after(procedures, lines, window, count) > due
    }
}

// Wherever the break goes, a crew that stays past its time has all of it on the turbine, begun by
// then, and by the timetable's own minutes no step overlaps it.
pub spec fn feeds_crew(times: Timetable, procedures: [Procedure], lines: [Line]) -> Bool {
  meal = times.window.meal else return true
  taken = times.meal_break else return times.leaves <= meal.due
  ends = taken.start + meal.minutes
  times.window.opens <= taken.start <= meal.due
    and ends <= times.leaves
    and every at, start in times.starts {
      ends <= start or start + minutes_at(procedures, lines, at) <= taken.start
    }
}

// By the exact time, with nothing rounded.
pub spec fn is_back_in_time(procedures: [Procedure], lines: [Line], window: Window) -> Bool {
  leaves = time_on_reaching(procedures, lines, window, lines.size)
  eating = if window.meal is some(meal) and leaves > hundredths_in(meal.due) {
    meal.minutes
  } else {
    0
  }

  leaves + hundredths_in(eating) <= hundredths_in(window.closes)
}

spec fn time_with_break(times: Timetable, procedures: [Procedure], lines: [Line], at: Int) -> Int {
  eating = if times.meal_break is some(taken) and at >= taken.lines_before {
    taken.minutes
  } else {
    0
  }

  time_on_reaching(procedures, lines, times.window, at) + hundredths_in(eating)
}

// When a crew that takes no break gets to a line's level, or back to 0 m after the last, in
// hundredths of a second.
spec fn time_on_reaching(procedures: [Procedure], lines: [Line], window: Window, at: Int) -> Int {
  time_after(procedures, lines, window, at) + travel_to(procedures, lines, window, at)
}

spec fn time_after(procedures: [Procedure], lines: [Line], window: Window, count: Int) -> Int {
  hundredths_in(window.opens) + range_list(0, count).sum(at => {
    travel_to(procedures, lines, window, at) + hundredths_in(minutes_at(procedures, lines, at))
  })
}

spec fn travel_to(procedures: [Procedure], lines: [Line], window: Window, at: Int) -> Int {
  centimetres_up = height_at(procedures, lines, at) - height_at(procedures, lines, at - 1)
  max(centimetres_up, 0) * window.ascent + max(-centimetres_up, 0) * window.descent
}

spec fn minutes_at(procedures: [Procedure], lines: [Line], at: Int) -> Int {
  line = lines.get(at) else return 0
  procedure = procedures.get(line.procedure) else return 0
  step = procedure.steps.get(line.step) else return 0
  step.takes else 0
}

spec fn rounds_up_to(hundredths: Int, minutes: Int) -> Bool {
  hundredths_in(minutes - 1) < hundredths <= hundredths_in(minutes)
}

spec fn hundredths_in(minutes: Int) -> Int { minutes * 60 * 100 }
