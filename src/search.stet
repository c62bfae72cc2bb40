// Finds the cheapest way through a visit, by always extending the cheapest route so far.
import ./catalog { Metres }
import ./checklist { Line }
import ./site { Leg, Site, Situation }

pub data Route { lines: List<Line>, climbed: Metres }

fn is_cheaper(one: Leg, other: Leg) -> Bool { one.cost < other.cost }

pub fn cheapest_route(visit: Site) -> Route? {
  var waiting = Heap.of([Leg { end: visit.arrival() }], is_cheaper)
  var seen = Set<Situation>(), finished = List<Leg>()
  while waiting.pop(is_cheaper) is some(leg) {
    if not seen.add(leg.end) { continue }
    if visit.is_finished(leg.end) {
      var whole = leg
      whole.cost.climbed += visit.rise_to_leave(leg.end.level)
      finished.push(whole)
      continue
    }

    for job in 0..visit.jobs.size {
      if not visit.can_advance(leg.end, job) { continue }
      var longer = leg
      visit.advance(edit longer, job)
      waiting.push(longer, is_cheaper)
    }
  }

  best = try finished.min_by(leg => leg.cost)
  Route { lines: best.lines, climbed: best.cost.climbed }
}
