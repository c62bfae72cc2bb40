// Merges a visit's tasks into one checklist.
import ./catalog { Metres, Procedure, ProcedureId }
import ./checklist { Checklist }
import ./search
import ./site { Site }

pub data Plan { checklist: Checklist, climbed: Metres }

pub type Unplannable = impossible(task: Text)

pub fn plan(procedures: [Procedure], tasks: [ProcedureId]) -> Plan {
  // Tasks that can each be done alone can be done in turn, so one task is always to blame.
  for task in tasks {
    if search.cheapest_route(Site(procedures, [task])) is none {
      fail Unplannable.impossible(procedures[task].name)
    }
  }

  route = search.cheapest_route(Site(procedures, tasks)) else panic("the tasks can be done in turn")
  checked = checklist.check(procedures, tasks, route.lines) catch breach {
    panic("the planned order breaks a safety rule: {breach}")
  }

  Plan { checklist: checked, climbed: route.climbed }
}
