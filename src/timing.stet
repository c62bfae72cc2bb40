// Puts clock times on a checklist. The crew boards as the window opens, and never waits.
import ./catalog { Height, Window }
import ./checklist { Checklist }

// When each line starts and when the crew leaves, in minutes after midnight, rounded up. They may
// run past the window, and past the day.
pub data Timetable { window: Window, starts: List<Int>, leaves: Int }

// This is negative if there's time to spare. A window closes on a whole minute, so rounding up
// never makes the crew late.
pub fn Timetable.minutes_over(self) -> Int { @leaves - @window.closes }

// The clock counts hundredths of a second, in which a centimetre at any pace is exact.
const ticks_per_minute = 6000

pub fn timetable(list: Checklist, window: Window) -> Timetable {
  var clock = window.opens * ticks_per_minute, height = catalog.boarding_height
  var starts = List<Int>()
  for line in list.lines {
    step = list.step(line)
    clock += travel_ticks(window, height, step.level.height)
    starts.push(clock.ceil_div(ticks_per_minute))
    clock += step.minutes() * ticks_per_minute
    height = step.level.height
  }

  clock += travel_ticks(window, height, catalog.boarding_height)
  Timetable { window, starts, leaves: clock.ceil_div(ticks_per_minute) }
}

fn travel_ticks(window: Window, from: Height, to: Height) -> Int {
  if to > from { (to - from).units * window.ascent } else { (from - to).units * window.descent }
}
