// Chooses which of a visit's tasks are done in its window, and defers the rest.
import ./catalog { Procedure, ProcedureId, Visit }
import ./planner { Plan }
import ./ranking { Certainty }
import ./timing

// How late the crew would leave, by the best order that was found.
pub data Lateness { minutes: Int, certainty: Certainty }

// `lateness` is how late the crew would leave if it did this task as well as those planned.
pub data Deferred { task: ProcedureId, lateness: Lateness }

pub data Fitted { plan: Plan, deferred: List<Deferred> = [] }

pub type Overrun = musts_too_long(Lateness) | no_task_fits(certainty: Certainty)

pub fn fit(procedures: [Procedure], visit: Visit, budget: Int = planner.usual_budget) -> Fitted {
  from procedures

  // The crew is never late for the boat, and no `must` is left undone.
  claim if succeeds and visit.window is some(window) {
    timing.is_back_in_time(procedures, result.plan.checklist.lines, window)
  }

  claim if succeeds {
    every task in visit.musts { result.plan.checklist.tasks.has(task) }
  }

  // The visit's tasks are split between the checklist and the deferred ones, in their order.
  claim if succeeds {
    is_plan_of(result.plan, procedures, visit, result.plan.checklist.tasks)
  }

  claim if succeeds {
    result.deferred.map(late => late.task)
      == visit.tasks.filter(task => not result.plan.checklist.tasks.has(task))
  }

  // No task's minutes are left over from a time when fewer tasks had been taken.
  claim if succeeds {
    every late in result.deferred {
      can_overrun_by(
        procedures,
        visit,
        with_task(visit, result.plan.checklist.tasks, late.task),
        late.lateness,
      )
    }
  }

  claim if succeeds and visit.window is none { result.deferred.is_empty() }

  whole = planner.plan(procedures, visit.tasks, budget, visit.window)
  if lateness_of(whole) is none { return Fitted { plan: whole } }

  var plan_of_taken: Plan? = none
  if not visit.musts.is_empty() {
    musts = plan_only(procedures, visit, visit.musts, budget)
    if lateness_of(musts) is some(lateness) { fail Overrun.musts_too_long(lateness) }
    plan_of_taken = musts
  }

  // `overruns` has the tasks that don't fit with those now taken, so the next pass can skip them.
  var taken = copy visit.musts, overruns = Map<ProcedureId, Lateness>()
  while not visit.tasks.all(task => taken.has(task) or overruns.has(task)) {
    invariant every required in visit.musts { taken.has(required) }
    invariant every late, lateness in overruns {
      can_overrun_by(procedures, visit, with_task(visit, taken, late), lateness)
    }

    invariant if plan_of_taken is some(plan) {
      is_plan_of(plan, procedures, visit, taken) and fits(plan)
    }

    for task in visit.tasks {
      invariant every required in visit.musts { taken.has(required) }
      invariant every late, lateness in overruns {
        can_overrun_by(procedures, visit, with_task(visit, taken, late), lateness)
      }

      invariant if plan_of_taken is some(plan) {
        is_plan_of(plan, procedures, visit, taken) and fits(plan)
      }

      if taken.has(task) or overruns.has(task) { continue }
      trial = plan_only(procedures, visit, (copy taken) + [task], budget)
      if lateness_of(trial) is some(lateness) {
        prove trial.checklist.tasks == with_task(visit, taken, task)
        prove can_overrun_by(procedures, visit, with_task(visit, taken, task), lateness)
        overruns[task] = lateness
      } else {
        taken.push(task)
        plan_of_taken = trial

        // A task that didn't fit may fit now, since this one's climb can allow a quicker order.
        overruns.clear()
      }
    }
  }

  prove every task in visit.tasks {
    with_task(visit, visit.tasks.filter(other => taken.has(other)), task)
      == with_task(visit, taken, task)
  }

  left = visit.tasks.filter(task => not taken.has(task))
  deferred = left.map(task => Deferred { task, lateness: overruns[task] })
  plan = plan_of_taken
    else fail Overrun.no_task_fits(ranking.weakest(deferred.map(late => late.lateness.certainty)))
  Fitted { plan, deferred }
}

// The tasks keep the visit's order, whichever was chosen first.
fn plan_only(procedures: [Procedure], visit: Visit, chosen: [ProcedureId], budget: Int) -> Plan {
  from procedures
  claim if succeeds { is_plan_of(result, procedures, visit, chosen) }

  planner.plan(procedures, visit.tasks.filter(task => chosen.has(task)), budget, visit.window)
}

// Returns none if the plan fits, as it always does with no window.
fn lateness_of(plan: Plan) -> Lateness? {
  minutes = (try plan.times).minutes_over()
  if minutes > 0 { Lateness { minutes, certainty: plan.certainty } } else { none }
}

spec fn is_plan_of(
  plan: Plan,
  procedures: [Procedure],
  visit: Visit,
  chosen: [ProcedureId],
) -> Bool {
  plan.checklist.procedures == procedures
    and plan.checklist.tasks == visit.tasks.filter(task => chosen.has(task))
    and plan.times?.window == visit.window
}

spec fn fits(plan: Plan) -> Bool {
  if plan.times is some(times) { times.leaves <= times.window.closes } else { true }
}

spec fn with_task(visit: Visit, taken: [ProcedureId], added: ProcedureId) -> [ProcedureId] {
  visit.tasks.filter(task => task == added or taken.has(task))
}

// Some safe order of just these tasks is that late. That it's the best order is only tested.
spec fn can_overrun_by(
  procedures: [Procedure],
  visit: Visit,
  tasks: [ProcedureId],
  lateness: Lateness,
) -> Bool {
  lateness.minutes > 0 and any plan: Plan {
    plan.checklist.procedures == procedures
      and plan.checklist.tasks == tasks
      and plan.times is some(times)
      and visit.window == times.window
      and times.leaves == times.window.closes + lateness.minutes
  }
}
