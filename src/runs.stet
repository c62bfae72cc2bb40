// Cuts a route into runs, which are the pieces that can be repeated or moved as a whole.
import ./catalog { Level, Procedure, ProcedureId }
import ./checklist { Line }

// Consecutive lines of one procedure, on one level.
pub data Run { procedure: ProcedureId, level: read Level, lines: [Line] }

pub fn split_into_runs(procedures: [Procedure], lines: [Line]) -> List<Run> {
  lines.chunks_by(line => (line.procedure, level_of(procedures, line))).map(run => {
    Run { procedure: run[0].procedure, level: level_of(procedures, run[0]), lines: run }
  })
}

fn level_of(procedures: [Procedure], line: Line) -> read Level {
  procedures[line.procedure].steps[line.step].level
}
