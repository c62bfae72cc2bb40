// Merges a visit's tasks into one checklist.
import ./catalog { Metres, Procedure, ProcedureId }
import ./checklist { Checklist, Line }
import ./search { Route }
import ./site { Site }
import ./tidy

// A search with this budget takes a few seconds at most.
const usual_budget = 40_000_000

pub data Plan { checklist: Checklist, climbed: Metres, is_least_climb: Bool }

pub type Unplannable = impossible(task: Text) | too_tangled(task: Text)

pub fn plan(procedures: [Procedure], tasks: [ProcedureId], budget: Int = usual_budget) -> Plan {
  require not tasks.is_empty()

  // Tasks that can each be done alone can be done in turn, so one task is always to blame.
  for task in tasks { _ = find_route(procedures, [task], budget) }

  route = find_route(procedures, tasks, budget)
  lines = tidy.postpone_openings(procedures, route.lines)
  checked = checklist.check(procedures, tasks, lines) catch breach {
    panic("the planned order breaks a safety rule: {breach}")
  }

  Plan {
    checklist: checked,
    climbed: metres_climbed(procedures, lines),
    is_least_climb: route.is_least_climb,
  }
}

fn find_route(procedures: [Procedure], tasks: [ProcedureId], budget: Int) -> Route {
  match search.cheapest_route(Site(procedures, tasks), budget) {
    :found(route) => route
    :impossible if tasks is [task] => fail Unplannable.impossible(procedures[task].name)
    :impossible => panic("tasks that can each be done alone can be done in turn")
    :gave_up if tasks is [task] => fail Unplannable.too_tangled(procedures[task].name)
    :gave_up => {
      first = find_route(procedures, tasks[..tasks.size / 2], budget)
      second = find_route(procedures, tasks[tasks.size / 2..], budget)
      Route { lines: first.lines + second.lines, is_least_climb: false }
    }
  }
}

fn metres_climbed(procedures: [Procedure], lines: [Line]) -> Metres {
  var climbed: Metres = 0, height = catalog.boarding_height
  for line in lines {
    next = procedures[line.procedure].steps[line.step].level.height
    climbed += max(next - height, 0)
    height = next
  }

  climbed + max(catalog.boarding_height - height, 0)
}
