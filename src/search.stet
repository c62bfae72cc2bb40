// Finds the cheapest way through a visit, by always extending the cheapest route so far.
import ./catalog { Metres }
import ./checklist { Line }
import ./choices
import ./site { Leg, Site, Situation }

pub data Route { lines: List<Line>, climbed: Metres }

fn is_cheaper(one: Leg, other: Leg) -> Bool { one.cost < other.cost }

pub fn cheapest_route(visit: Site) -> Route? {
  var waiting = Heap.of([Leg { end: visit.arrival() }], is_cheaper)
  var seen = Set<Situation>(), finished = List<Leg>()
  while waiting.pop(is_cheaper) is some(leg) {
    if not seen.add(leg.end) { continue }
    if visit.is_finished(leg.end) {
      var whole = leg
      whole.cost.climbed += visit.rise_to_leave(leg.end.level)
      finished.push(whole)
      continue
    }

    for next in choices.next_legs(visit, leg.end, leg.cost) {
      waiting.push(Leg { ..next, lines: copy leg.lines + next.lines }, is_cheaper)
    }
  }

  best = try finished.min_by(leg => leg.cost)
  Route { lines: best.lines, climbed: best.cost.climbed }
}
