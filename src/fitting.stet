// Chooses which of a visit's tasks are done in its window, and defers the rest.
import ./catalog { Procedure, ProcedureId, Visit }
import ./planner { Plan }

// `minutes_over` is how late the crew would leave if it did this task as well as those planned.
pub data Deferred { task: ProcedureId, minutes_over: Int }

pub data Fitted { plan: Plan, deferred: List<Deferred> = [] }

pub type Overrun = musts_too_long(minutes_over: Int) | no_task_fits

pub fn fit(procedures: [Procedure], visit: Visit, budget: Int = planner.usual_budget) -> Fitted {
  from procedures

  whole = planner.plan(procedures, visit.tasks, budget, visit.window)
  if minutes_over(whole) is none { return Fitted { plan: whole } }

  var best: Plan? = none
  if not visit.musts.is_empty() {
    musts = plan_only(procedures, visit, visit.musts, budget)
    if minutes_over(musts) is some(minutes) { fail Overrun.musts_too_long(minutes) }
    best = musts
  }

  // `overruns` has the tasks that don't fit with those now taken, so the next pass can skip them.
  var taken = copy visit.musts, overruns = Map<ProcedureId, Int>()
  while not visit.tasks.all(task => taken.has(task) or overruns.has(task)) {
    for task in visit.tasks {
      if taken.has(task) or overruns.has(task) { continue }
      trial = plan_only(procedures, visit, (copy taken) + [task], budget)
      if minutes_over(trial) is some(minutes) {
        overruns[task] = minutes
      } else {
        taken.push(task)
        best = trial

        // A task that didn't fit may fit now, since this one's climb can allow a quicker order.
        overruns.clear()
      }
    }
  }

  left = visit.tasks.filter(task => not taken.has(task))
  Fitted {
    plan: best else fail Overrun.no_task_fits,
    deferred: left.map(task => Deferred { task, minutes_over: overruns[task] }),
  }
}

// The tasks keep the visit's order, whichever was chosen first.
fn plan_only(procedures: [Procedure], visit: Visit, chosen: [ProcedureId], budget: Int) -> Plan {
  from procedures

  planner.plan(procedures, visit.tasks.filter(task => chosen.has(task)), budget, visit.window)
}

// Returns none if the plan fits, as it always does with no window.
fn minutes_over(plan: Plan) -> Int? {
  minutes = (try plan.times).minutes_over()
  if minutes > 0 { minutes } else { none }
}
