// Parses the numbers and clock times in a planner's files. Each function returns none if its text
// is malformed or out of range.
import ../catalog { ClockTime, Height, Metres, Minutes, Pace, Quantity, StatedQuantity }

pub fn parse_height(measure: Str?) -> Height? {
  number = try (try measure).strip_suffix("m")
  Height.of(try Metres.read(number.trim()))
}

pub fn parse_quantity(number: Str) -> StatedQuantity? {
  StatedQuantity.of(try Quantity.read(number))
}

pub fn parse_minutes(measure: Str) -> Minutes? { Minutes.of(try parse_whole(measure, "min")) }

pub fn parse_pace(measure: Str) -> Pace? { Pace.of(try parse_whole(measure, "s/m")) }

fn parse_whole(measure: Str, unit: Str) -> Int? {
  (try measure.strip_suffix(" {unit}")).parse_digits(10)
}

pub fn parse_clock(text: Str) -> ClockTime? {
  (hours, some(minutes)) = text.cut(':') else return none
  if hours.size != 2 or minutes.size != 2 { return none }
  60 * (try hours.parse_digits_max(10, 23)) + (try minutes.parse_digits_max(10, 59))
}
