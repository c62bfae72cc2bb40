// Merges a visit's tasks into one checklist.
import ./catalog { Metres, Procedure, ProcedureId, Window }
import ./checklist { Checklist, Line, height_at }
import ./ranking { Certainty, Cost }
import ./search { Outcome, Route }
import ./puzzle { Puzzle }
import ./tidy
import ./timing { Timetable }
import ./twins { Groups }

// A search with this budget takes a few seconds at most.
pub const usual_budget = 40_000_000

pub type Plan {
  pub readonly checklist: Checklist,
  pub readonly climbed: Metres,
  pub readonly certainty: Certainty,
  pub readonly times: Timetable?,
}
  claim @climbed.units == whole_climb(@checklist.procedures, @checklist.lines)
  claim if @times is some(times) {
    timing.is_timetable_of(times, @checklist.procedures, @checklist.lines)
      and timing.feeds_crew(times, @checklist.procedures, @checklist.lines)
  }

pub type Unplannable = impossible(task: Text) | too_tangled(task: Text)

// With a window, minutes break ties in climbing. The plan may still overrun it.
pub fn plan(
  procedures: [Procedure],
  tasks: [ProcedureId],
  budget: Int = usual_budget,
  window: Window? = none,
) -> Plan {
  from procedures
  require not tasks.is_empty()
  claim if succeeds {
    result.checklist.procedures == procedures and result.checklist.tasks == tasks
  }

  claim if succeeds { result.times?.window == window }

  is_timed = window is not none

  // Tasks that can each be done alone can be done in turn, so one task is always to blame.
  for task in tasks { _ = find_route(procedures, [task], budget, is_timed) }

  route = find_route(procedures, tasks, budget, is_timed)
  checked = checklist.check(procedures, tasks, route.lines) catch breach {
    panic("the planned order breaks a safety rule: {breach}")
  }

  times = window.map(hours => timing.timetable(checked, hours))
  Plan {
    checklist: checked,
    climbed: metres_climbed(procedures, route.lines),
    certainty: route.certainty,
    times,
  }
}

fn find_route(procedures: [Procedure], tasks: [ProcedureId], budget: Int, is_timed: Bool) -> Route {
  groups = Groups(procedures, tasks)
  match solve(Puzzle(procedures, groups, is_timed), budget) {
    :found(route) => {
      lines = groups.with_twins(procedures, route.lines)
      merged = Route { ..route, lines: tidy.improved(procedures, lines) }
      if merged.certainty is not :unsure or tasks.size == 1 { return merged }

      // A search that's cut short may have found only a poor route.
      in_turn = halves_in_turn(procedures, tasks, budget, is_timed)
      is_better = cost_of(procedures, in_turn, is_timed) < cost_of(procedures, merged, is_timed)
      if is_better { in_turn } else { merged }
    }
    :impossible if tasks is [task] => fail Unplannable.impossible(procedures[task].name)
    :impossible => panic("tasks that can each be done alone can be done in turn")
    :gave_up if tasks is [task] => fail Unplannable.too_tangled(procedures[task].name)
    :gave_up => halves_in_turn(procedures, tasks, budget, is_timed)
  }
}

// If the search gives up, several tasks can still be done in turn. A single one would be refused,
// so it gets a second search, for any safe route, with a budget of its own.
fn solve(puzzle: Puzzle, budget: Int) -> Outcome {
  outcome = search.cheapest_route(puzzle, budget)
  if outcome is :gave_up and puzzle.task_count == 1 { return search.any_route(puzzle, budget) }
  outcome
}

fn halves_in_turn(
  procedures: [Procedure],
  tasks: [ProcedureId],
  budget: Int,
  is_timed: Bool,
) -> Route {
  first = find_route(procedures, tasks[..tasks.size / 2], budget, is_timed)
  second = find_route(procedures, tasks[tasks.size / 2..], budget, is_timed)
  Route { lines: tidy.improved(procedures, first.lines + second.lines) }
}

fn cost_of(procedures: [Procedure], route: Route, is_timed: Bool) -> Cost {
  var total = Cost { climbed: metres_climbed(procedures, route.lines) }
  for line in route.lines {
    total.add(ranking.step_cost(procedures[line.procedure], line.step, is_timed))
  }

  total
}

fn metres_climbed(procedures: [Procedure], lines: [Line]) -> Metres {
  claim result.units == whole_climb(procedures, lines)

  var climbed: Metres = 0, height = catalog.boarding_height
  for at, line in lines {
    invariant height.units == height_at(procedures, lines, at - 1)
    invariant climbed.units == range_list(0, at).sum(past => rise_to(procedures, lines, past))

    next = procedures[line.procedure].steps[line.step].level.height
    climbed += max(next - height, 0)
    height = next
  }

  climbed + max(catalog.boarding_height - height, 0)
}

// All the centimetres climbed: to each step, and then back to where the crew boarded.
spec fn whole_climb(procedures: [Procedure], lines: [Line]) -> Int {
  range_list(0, lines.size + 1).sum(at => rise_to(procedures, lines, at))
}

spec fn rise_to(procedures: [Procedure], lines: [Line], at: Int) -> Int {
  max(height_at(procedures, lines, at) - height_at(procedures, lines, at - 1), 0)
}
