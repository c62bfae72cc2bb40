import ./catalog { Procedure, ProcedureId, Visit }
import ./helpers { described_with_library }
import ./model
import ./pack
import ./samples

expect unplannable_text(:too_tangled("Service")).contains("may be possible")

// Returns each thing that a planner is told doesn't fit, with the tasks that it's said of.
fn overruns_told(
  procedures: [Procedure],
  visit: Visit,
  budget: Int,
) -> List<(Text, List<ProcedureId>)> {
  fitted = fitting.fit(procedures, visit, budget) catch Overrun(overrun) {
    words = overrun_text(overrun)
    if not words.starts_with("no task fits") { return [(words, visit.musts)] }
    return visit.tasks.map(task => (words, List.filled(1, task)))
  }

  printed = pack.text("A1", fitted.plan, fitted.deferred)
  fitted.deferred.map(late => {
    words: Text = printed.lines()
        .first_where(line => line.starts_with("  - {procedures[late.task].name} ("))
      else panic("a deferred task is named")
    (words, fitted.plan.checklist.tasks + [late.task])
  })
}

test "however short the search, an overrun is the best order's unless it says otherwise" {
  set_time_limit(120s)
  var sure = 0, unsure = 0
  for seed in 0..1000 {
    (procedures, plain) = samples.random_visit_with_window(seed, states: 3, tasks: 1 + seed / 4 % 4)
    visit = if seed % 2 == 0 { samples.with_meal(seed, plain) } else { plain }
    window = visit.window else panic("the visit has a window")
    for budget in [100, 300, 1000, planner.usual_budget] {
      told = overruns_told(procedures, visit, budget) catch Unplannable(_) { continue }
      for (words, tasks) in told {
        if words.trim_suffix(")").ends_with(", by the best order found") {
          expect budget != planner.usual_budget
          unsure += 1
          continue
        }

        minutes = model.lateness(procedures, tasks, window)
        expect minutes > 0
        expect words == "no task fits in the window"
          or words.ends_with(": {minutes} min over")
          or words.ends_with("({minutes} min over)")
        sure += 1
      }
    }
  }

  expect sure > 0 and unsure > 0
}

test "that no task fits is unsure if just one task's overrun is" {
  sample = described_with_library("""
    task Look
      at Platform
      step Look around
        takes 5 min
    task Service
      at Roof
      step Work
        takes 5 min
      step Test run
        at Platform
        needs turbine running
        takes 5 min
      step Retighten
        takes 5 min
    visit Sure
      window 08:00-08:01
      task Look
    visit Unsure
      window 08:00-08:01
      task Service
      task Look
    """)
  expect sample.visits.map(visit => overruns_told(sample.procedures, visit, budget: 1000)[0].0)
    == ["no task fits in the window", "no task fits in the window, by the best order found"]
}
