// Reads a visit's window, with its paces and its break.
import ../catalog { ClockTime, Meal, Pace, Window }
import ../outline { Entry }
import ./numbers { parse_clock, parse_minutes, parse_pace }

// The `ascent` and `descent` that the files give for all visits.
pub type UsualPaces { by_keyword: Map<Text, Pace> }

pub fn UsualPaces.new() -> UsualPaces { UsualPaces { by_keyword: Map() } }

pub fn UsualPaces.declare(edit self, line: Entry) {
  if @by_keyword.has(line.keyword) { fail line.repeated() }
  @by_keyword[line.keyword] = read_pace(line)
}

fn UsualPaces.pace_for(self, visit: Entry, keyword: Str) -> Pace? {
  if visit.only_child(keyword) is some(line) { read_pace(line) } else { @by_keyword.get(keyword) }
}

fn read_pace(line: Entry) -> Pace {
  line.allow_only([])
  parse_pace(line.text) else fail line.mistake(
    "expected whole seconds per metre from 1 to 600, as in '{line.keyword} 10 s/m'"
  )
}

pub fn read_window(paces: UsualPaces, visit: Entry) -> Window? {
  // A wrong pace is a mistake even with no window.
  ascent = paces.pace_for(visit, "ascent")
  descent = paces.pace_for(visit, "descent")
  meal_line = visit.only_child("break")
  line = visit.only_child("window") else {
    if meal_line is some(stray) {
      fail stray.mistake("a break needs its visit to have a window")
    }

    return none
  }

  (opens, closes) = parse_hours(line.text)
    else fail line.mistake("expected two times from 00:00 to 23:59, as in 'window 08:30-13:00'")
  if closes <= opens { fail line.mistake("a window has to end after it begins") }
  Window {
    opens,
    closes,
    ascent: ascent else fail line.mistake("a window needs a pace such as 'ascent 10 s/m'"),
    descent: descent else fail line.mistake("a window needs a pace such as 'descent 6 s/m'"),
    meal: meal_line.map(given => read_meal(given, opens, closes)),
  }
}

fn read_meal(line: Entry, opens: ClockTime, closes: ClockTime) -> Meal {
  meal = parse_meal(line.text) else fail line.mistake(
    "expected whole minutes from 1 to 1440 and a time, as in 'break 30 min by 12:00'"
  )
  if not (opens <= meal.due <= closes) {
    fail line.mistake("a break's time has to be within the window")
  }

  meal
}

fn parse_meal(text: Str) -> Meal? {
  (minutes, due) = text.cut_text(" by ")
  Meal { minutes: try parse_minutes(minutes), due: try parse_clock(try due) }
}

fn parse_hours(text: Str) -> (ClockTime, ClockTime)? {
  (opens, closes) = text.cut('-')
  (try parse_clock(opens), try parse_clock(try closes))
}
