// The search opens things as soon as it can. People would rather not have a hatch open, or a task
// half done, for longer than they need, so this puts such steps off where that costs no travel.
import ./catalog { Level, Procedure, ProcedureId }
import ./checklist { Line }

// Consecutive lines of one procedure, on one level.
type Run { procedure: ProcedureId, level: Level, lines: List<Line> }

pub fn postpone_openings(procedures: [Procedure], lines: [Line]) -> List<Line> {
  var runs = split_into_runs(procedures, lines)
  for at in reverse 0..runs.size {
    if not is_opening(procedures, runs[at]) { continue }
    latest = latest_place(procedures, runs, at)
    run = runs.remove(at)
    runs.insert(latest, run)
  }

  runs.flat_map(run => run.lines)
}

fn split_into_runs(procedures: [Procedure], lines: [Line]) -> List<Run> {
  var runs = List<Run>()
  for line in lines {
    level = procedures[line.procedure].steps[line.step].level
    if runs.last() is some(run) and run.procedure == line.procedure and run.level == level {
      runs[runs.size - 1].lines.push(line)
    } else {
      runs.push(Run { procedure: line.procedure, level, lines: [line] })
    }
  }

  runs
}

fn is_opening(procedures: [Procedure], run: Run) -> Bool {
  procedure = procedures[run.procedure]
  steps_done = run.lines[run.lines.size - 1].step + 1
  match procedure.kind {
    :task => steps_done < procedure.steps.size
    :state(entering_steps, _) => steps_done <= entering_steps
  }
}

fn latest_place(procedures: [Procedure], runs: [Run], at: Size) -> Size {
  var latest = at
  for later in at + 1..runs.size {
    if involves(procedures, runs[at], runs[later].procedure) { break }
    if involves(procedures, runs[later], runs[at].procedure) { break }
    if runs[later].level == runs[at].level { latest = later }
  }

  latest
}

fn involves(procedures: [Procedure], run: Run, other: ProcedureId) -> Bool {
  procedure = procedures[run.procedure]
  run.procedure == other
    or procedure.holds.any(need => need.state == other)
    or run.lines.any(line => procedure.steps[line.step].needs.any(need => need.state == other))
}
