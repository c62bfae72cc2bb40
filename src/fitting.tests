import ./catalog { Meal, Window }
import ./helpers { described, task_ids }
import ./model { Choice }
import ./samples

// Fits all the site's tasks, at a second for each metre.
fn chosen(site: Str, minutes: Int, musts: [ProcedureId] = [], meal: Meal? = none) -> Choice {
  procedures = described(site).procedures
  window = Window { opens: 0, closes: minutes, ascent: 1, descent: 1, meal }
  choice_for(procedures, Visit { turbine: "A1", tasks: task_ids(procedures), musts, window })
}

fn choice_for(procedures: [Procedure], visit: Visit) -> Choice {
  fitted = fit(procedures, visit) catch failure {
    return match failure {
      Overrun(:musts_too_long(lateness)) => :musts_over(lateness.minutes)
      Overrun(:no_task_fits(_)) => :nothing_fits
      planner.Unplannable(:impossible(_)) => :impossible
      planner.Unplannable(:too_tangled(_)) => panic("a small visit is searched in full")
    }
  }

  :done(
    fitted.plan.checklist.tasks,
    fitted.deferred.map(late => (late.task, late.lateness.minutes)),
  )
}

// Survey alone climbs just once if it enters `slow` twice, to undo `rigged` while it's on the
// ledge. That takes over 125 min. Fetch goes up there twice anyway, so together they take under 69.
const quicker_together = """
  task Survey
    at Base
    step begin
      needs slow
      needs rigged
      takes 1 min
    step look
      at Ledge
      takes 1 min
    step end
      needs slow
      takes 1 min
  task Fetch
    at Ledge
    step fetch
      takes 1 min
    step mend
      at Base
      takes 1 min
    step return
      takes 1 min
  task Paint
    at Base
    step paint
      takes 100 min
  state slow
    at Base
    enter on
      takes 30 min
    undo off
      takes 30 min
  state rigged
    enter rig
      at Base
      takes 1 min
    undo unrig
      at Ledge
      needs not slow
      takes 1 min
  level Ledge: 1 m
  """

test "a task that didn't fit is tried again once another has been taken" {
  expect chosen(quicker_together, minutes: 69) == :done([0, 1], [(2, 100)])
  expect chosen(quicker_together, minutes: 68) == :done([1], [(0, 1), (2, 36)])
}

test "must tasks that don't fit by themselves are refused, unless all the tasks fit" {
  expect chosen(quicker_together, minutes: 70, musts: [0]) == :musts_over(56)
  expect chosen(quicker_together.replace("100 min", "1 min"), minutes: 70, musts: [0])
    == :done([0, 1, 2], [])
}

expect chosen(quicker_together, minutes: 3) == :nothing_fits

const two_chores = """
  task Sweep
    at Base
    step sweep
      takes 40 min
  task Mop
    at Base
    step mop
      takes 20 min
  """

test "a break counts against the window, and is never dropped to fit a task" {
  meal = Meal { minutes: 30, due: 10 }
  expect chosen(two_chores, minutes: 90, meal: meal) == :done([0, 1], [])
  expect chosen(two_chores, minutes: 89, meal: meal) == :done([0], [(1, 1)])
  expect chosen(two_chores, minutes: 69, musts: [0], meal: meal) == :musts_over(1)
  expect chosen(two_chores, minutes: 49, meal: meal) == :nothing_fits
}

test "only the tasks that would keep the crew past its time need room for the break" {
  meal = Meal { minutes: 1440, due: 40 }
  expect chosen(two_chores, minutes: 60, meal: meal) == :done([0], [(1, 1440)])
}

test "chooses just what the slow model does" {
  set_time_limit(120s)
  has_meal = each(false, true)
  var outcomes = List<Choice>()
  for seed in 0..1000 {
    (procedures, plain) = samples.random_visit_with_window(seed, states: 2 + seed % 2, tasks: 4)
    visit = if has_meal { samples.with_meal(seed, plain) } else { plain }
    outcome = choice_for(procedures, visit)
    expect outcome == model.choose(procedures, visit)
    outcomes.push(outcome)
  }

  expect outcomes.has(:impossible) and outcomes.has(:nothing_fits)
  expect outcomes.any(outcome => outcome is :musts_over(_))
  for count in 0..4 {
    expect outcomes.any(outcome => outcome is :done(_, deferred) and deferred.size == count)
  }
}

test "however short the search, a deferred task fits with just that many more minutes" {
  set_time_limit(120s)
  has_meal = each(false, true)
  var cut_short = 0
  for seed in 0..400 {
    (procedures, plain) = samples.random_visit_with_window(seed, states: 3, tasks: 6)
    visit = if has_meal { samples.with_meal(seed, plain) } else { plain }
    fitted = fit(procedures, visit, budget: 1000) catch _ { continue }
    list = fitted.plan.checklist
    if fitted.plan.certainty is :unsure { cut_short += 1 }

    // Nothing is prepared for a deferred task: the checklist is the same if it was never listed.
    expect fit(procedures, Visit { ..visit, tasks: list.tasks }, budget: 1000).plan.checklist.lines
      == list.lines

    window = visit.window else panic("the visit has a window")
    for late in fitted.deferred {
      tasks = visit.tasks.filter(task => task == late.task or list.tasks.has(task))
      longer = Window { ..window, closes: window.closes + late.lateness.minutes }
      again = fit(procedures, Visit { ..visit, tasks, window: longer }, budget: 1000)
      expect again.deferred.is_empty() and again.plan.times?.leaves == longer.closes
    }
  }

  expect cut_short > 0
}
