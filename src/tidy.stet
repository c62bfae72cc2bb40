// Improves a route that the search found, in ways that never add to its climb.
import ./catalog { Procedure, ProcedureId }
import ./checklist { Line }
import ./runs { Run, split_into_runs }
import ./striking { has_need_of }

// Strikes out needless preparation and restoration, and then puts off the steps that open a state
// or a task. Striking once is enough: a step is never put off past one that depends on it, or that
// it depends on, so the second pass leaves nothing new to strike out.
pub fn improved(procedures: [Procedure], lines: [Line]) -> List<Line> {
  postpone_openings(procedures, striking.without_needless_lines(procedures, lines))
}

// The search opens things as soon as it can. People would rather not have a hatch open, or a task
// half done, for longer than they need, so this puts such steps off where that costs no travel.
fn postpone_openings(procedures: [Procedure], lines: [Line]) -> List<Line> {
  var runs = split_into_runs(procedures, lines)
  for at in reverse 0..runs.size {
    if not is_opening(procedures, runs[at]) { continue }
    latest = latest_place(procedures, runs, at)
    run = runs.remove(at)
    runs.insert(latest, run)
  }

  runs.flat_map(run => run.lines)
}

fn is_opening(procedures: [Procedure], run: Run) -> Bool {
  procedure = procedures[run.procedure]
  steps_done = run.lines[run.lines.size - 1].step + 1
  match procedure.kind {
    :task => steps_done < procedure.steps.size
    :state(entering_steps, _) => steps_done <= entering_steps
  }
}

fn latest_place(procedures: [Procedure], runs: [Run], at: Size) -> Size {
  var latest = at
  for later in at + 1..runs.size {
    if involves(procedures, runs[at], runs[later].procedure) { break }
    if involves(procedures, runs[later], runs[at].procedure) { break }
    if runs[later].level == runs[at].level { latest = later }
  }

  latest
}

fn involves(procedures: [Procedure], run: Run, other: ProcedureId) -> Bool {
  run.procedure == other or run.lines.any(line => has_need_of(procedures, line, other))
}
