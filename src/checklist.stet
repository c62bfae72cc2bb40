// The safety rules. A planner may propose any order of steps, but it only becomes a Checklist, and
// can be printed, by passing `check`.
import ./catalog { Need, Procedure, ProcedureId, Step, are_rivals, brings, need_opposite_states }

pub data Line { procedure: ProcedureId, step: Size }

pub type Checklist {
  pub readonly procedures: [Procedure],
  pub readonly tasks: List<ProcedureId>,
  pub readonly lines: List<Line>,
}
  claim every at in 0..@lines.size { is_next_step(@procedures, @lines[..at], @lines[at]) }
  claim every at in 0..@lines.size { has_its_needs(@procedures, @lines[..at], @lines[at]) }
  claim every at in 0..@lines.size { is_on_prepared_level(@procedures, @lines[..at], @lines[at]) }
  claim every at in 0..@lines.size { waits_for_rivals(@procedures, @lines[..at], @lines[at]) }
  claim every at in 0..@lines.size { holds_are_kept(@procedures, @lines[..at]) }
  claim is_complete(@procedures, @tasks, @lines)

pub fn Checklist.step(self, line: Line) -> read Step {
  @procedures[line.procedure].steps[line.step]
}

pub type Breach =
  | out_of_order
  | need_not_met
  | level_unprepared
  | rival_under_way
  | hold_broken
  | incomplete

pub fn check(procedures: [Procedure], tasks: [ProcedureId], lines: [Line]) -> Checklist {
  from procedures
  claim if succeeds {
    result.procedures == procedures and result.tasks == tasks and result.lines == lines
  }

  var done = List.filled(procedures.size, 0)
  for at, line in lines {
    invariant tallies(procedures, done, lines[..at])

    // Each of Checklist's claims about a line holds for the lines so far.
    invariant every past in 0..at { is_next_step(procedures, lines[..past], lines[past]) }
    invariant every past in 0..at { has_its_needs(procedures, lines[..past], lines[past]) }
    invariant every past in 0..at { is_on_prepared_level(procedures, lines[..past], lines[past]) }

    // So far, no opposite tasks have interleaved.
    invariant every past in 0..at { waits_for_rivals(procedures, lines[..past], lines[past]) }

    // Nor has a state changed under anything that holds it.
    invariant every past in 0..at { holds_are_kept(procedures, lines[..past]) }

    procedure = procedures[line.procedure]
    if line.step != done[line.procedure] % procedure.steps.size { fail Breach.out_of_order }
    step = procedure.steps[line.step]
    if not are_met(procedures, done, procedure.holds) { fail Breach.need_not_met }
    if not are_met(procedures, done, step.needs) { fail Breach.need_not_met }
    if not are_met(procedures, done, step.level.needs) { fail Breach.level_unprepared }
    for id, other in procedures {
      if done[id] % other.steps.size == 0 { continue }
      if not are_met(procedures, done, other.holds) { fail Breach.hold_broken }
      if are_rivals(procedures, id, line.procedure) { fail Breach.rival_under_way }
    }

    prove waits_for_rivals(procedures, lines[..at], line)
    prove holds_are_kept(procedures, lines[..at])
    done[line.procedure] += 1

    // The crew is still on the level when the step is done.
    if not are_met(procedures, done, step.level.needs) { fail Breach.level_unprepared }
  }

  for id, procedure in procedures {
    is_finished = match procedure.kind {
      :task => done[id] == if tasks.has(id) { procedure.steps.size } else { 0 }
      :state(_, _) => done[id] % procedure.steps.size == 0
    }

    if not is_finished { fail Breach.incomplete }
  }

  Checklist { procedures, tasks, lines }
}

fn are_met(procedures: [Procedure], done: [Int], needs: [Need]) -> Bool {
  needs.all(need => {
    state = procedures[need.state]
    state.kind is :state(entering_steps, _)
      and done[need.state] % state.steps.size == if need.is_entered { entering_steps } else { 0 }
  })
}

// No step of a task ever comes between two steps of a task that needs the opposite state.
pub proof fn rivals_never_interleave(checklist: Checklist, first: Size, middle: Size, last: Size) {
  require first < middle < last < checklist.lines.size
  require checklist.lines[first].procedure == checklist.lines[last].procedure
  claim not need_opposite_states(
    checklist.procedures,
    checklist.lines[first].procedure,
    checklist.lines[middle].procedure,
  )

  lines = checklist.lines

  // The task is under way at the middle line, and a line waits for any rival that's under way.
  task = lines[first].procedure
  prove 0 < steps_done(lines[..middle], task) < steps_done(lines, task)
}

// The hub hatch is never open unless the rotor is locked, and so on down any chain of states.
pub proof fn entered_states_keep_their_needs(
  checklist: Checklist,
  at: Size,
  need: Need,
  held: Need,
) {
  require at <= checklist.lines.size
  require brings(checklist.procedures, need, held)
  require is_in_force(checklist.procedures, checklist.lines[..at], need)
  claim is_in_force(checklist.procedures, checklist.lines[..at], held)
}

// Nobody is told to touch a state while something that holds it is under way.
pub proof fn held_states_are_left_alone(
  checklist: Checklist,
  at: Size,
  holder: ProcedureId,
  need: Need,
) {
  require at < checklist.lines.size, holder < checklist.procedures.size
  require holder != checklist.lines[at].procedure
  require progress(checklist.procedures, checklist.lines[..at], holder) != 0
  require checklist.procedures[holder].holds.has(need)
  claim checklist.lines[at].procedure != need.state

  lines = checklist.lines

  // The holder is still under way after the line, so the state stands just where it did before.
  prove progress(checklist.procedures, lines[..at + 1], holder) != 0
  prove is_in_force(checklist.procedures, lines[..at], need)
  prove is_in_force(checklist.procedures, lines[..at + 1], need)
}

pub proof fn line_advances_its_procedure(checklist: Checklist, at: Size) {
  require at < checklist.lines.size

  spec line = checklist.lines[at]
  spec is_last = line.step == checklist.procedures[line.procedure].steps.size - 1
  claim progress(checklist.procedures, checklist.lines[..at], line.procedure) == line.step
  claim progress(checklist.procedures, checklist.lines[..at] + [line], line.procedure)
    == if is_last { 0 } else { line.step + 1 }
}

spec fn tallies(procedures: [Procedure], done: [Int], before: [Line]) -> Bool {
  done.size == procedures.size and every id in 0..done.size { done[id] == steps_done(before, id) }
}

pub spec fn steps_done(before: [Line], id: Int) -> Int {
  before.count(line => line.procedure == id)
}

// How far a procedure has come after these lines. It's 0 unless the procedure is under way.
pub spec fn progress(procedures: [Procedure], before: [Line], id: Int) -> Int {
  procedure = procedures.get(id) else return 0
  steps_done(before, id) % procedure.steps.size
}

spec fn is_in_force(procedures: [Procedure], before: [Line], need: Need) -> Bool {
  state = procedures.get(need.state) else return false
  :state(entering_steps, _) = state.kind else return false
  progress(procedures, before, need.state) == if need.is_entered { entering_steps } else { 0 }
}

spec fn is_next_step(procedures: [Procedure], before: [Line], line: Line) -> Bool {
  line.procedure < procedures.size and line.step == progress(procedures, before, line.procedure)
}

spec fn has_its_needs(procedures: [Procedure], before: [Line], line: Line) -> Bool {
  procedure = procedures.get(line.procedure) else return false
  step = procedure.steps.get(line.step) else return false
  (every need in procedure.holds { is_in_force(procedures, before, need) })
    and every need in step.needs { is_in_force(procedures, before, need) }
}

// The level's needs are in force both when the step begins and when it's done.
spec fn is_on_prepared_level(procedures: [Procedure], before: [Line], line: Line) -> Bool {
  procedure = procedures.get(line.procedure) else return false
  step = procedure.steps.get(line.step) else return false
  every need in step.level.needs {
    is_in_force(procedures, before, need) and is_in_force(procedures, before + [line], need)
  }
}

spec fn waits_for_rivals(procedures: [Procedure], before: [Line], line: Line) -> Bool {
  every id in 0..procedures.size {
    if progress(procedures, before, id) != 0 {
      not need_opposite_states(procedures, id, line.procedure)
    }
  }
}

spec fn holds_are_kept(procedures: [Procedure], before: [Line]) -> Bool {
  every id, procedure in procedures {
    if progress(procedures, before, id) != 0 {
      every need in procedure.holds { is_in_force(procedures, before, need) }
    }
  }
}

spec fn is_complete(procedures: [Procedure], tasks: [ProcedureId], lines: [Line]) -> Bool {
  every id, procedure in procedures {
    match procedure.kind {
      :task => steps_done(lines, id) == if tasks.has(id) { procedure.steps.size } else { 0 }
      :state(_, _) => progress(procedures, lines, id) == 0
    }
  }
}

// Before the first line and after the last, the crew is at 0 m.
pub spec fn height_at(procedures: [Procedure], lines: [Line], at: Int) -> Int {
  line = lines.get(at) else return 0
  procedure = procedures.get(line.procedure) else return 0
  step = procedure.steps.get(line.step) else return 0
  step.level.height.units
}
