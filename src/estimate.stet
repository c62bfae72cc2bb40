// Estimates of what's left of a visit, which guide the search.
import ./catalog { Metres, Need }
import ./outlook
import ./puzzle { Action, JobId, LevelId, Puzzle, Situation }
import ./ranking { Cost }

// A floor under the whole visit's cost. It must never be too high, since a route that meets it is
// called the least possible.
pub fn least_total(puzzle: Puzzle, now: Situation, so_far: Cost) -> Cost {
  var total = least_state_work(puzzle, now)
  total.climbed = least_climb(puzzle, now)
  total.add(so_far)
  total
}

// A state that's under way has to finish its round. One that's sure to be needed, and is undone or
// being undone, has a whole round to come.
fn least_state_work(puzzle: Puzzle, now: Situation) -> Cost {
  certain = outlook.certain_needs(puzzle, now)
  var total = Cost {}
  for state in puzzle.task_count..puzzle.jobs.size {
    actions = puzzle.jobs[state].actions
    progress = now.progress[state]
    if progress > 0 { add_costs(edit total, actions[progress..]) }

    entered = Need { state, is_entered: true }
    if certain.has(entered) and (progress == 0 or progress > puzzle.progress_for(entered)) {
      add_costs(edit total, actions)
    }
  }

  total
}

fn add_costs(edit total: Cost, actions: [Action]) {
  for action in actions { total.add(action.cost) }
}

// The most climbing along any one chain of steps that have to follow each other.
fn least_climb(puzzle: Puzzle, now: Situation) -> Metres {
  var chains = Chains { puzzle, now, met: List.filled(2 * puzzle.jobs.size, none) }
  var most = puzzle.rise_to_leave(now.level)
  for id, job in puzzle.jobs {
    if not puzzle.is_unfinished(now, id) { continue }
    end = chains.after_steps(id, job.actions.size - now.progress[id])
    most = max(most, end.climbed + puzzle.rise_to_leave(end.level))
  }

  most
}

// Where the crew is at some step, and the least that it can have climbed by then.
type Milestone { level: LevelId, climbed: Metres = 0 }

fn Milestone.climbed_by(self, puzzle: Puzzle, level: LevelId) -> Metres {
  @climbed + puzzle.rise(@level, level)
}

type Chains { puzzle: read Puzzle, now: read Situation, met: List<Milestone?> }

fn Chains.after_steps(edit self, job: JobId, count: Int) -> Milestone {
  puzzle = @puzzle
  var reached = Milestone { level: @now.level }
  for ahead in 0..count {
    action = action_ahead(puzzle, @now, job, ahead)
    var climbed = reached.climbed_by(puzzle, action.level)
    for need in action.needs {
      climbed = max(climbed, @when_met(need).climbed_by(puzzle, action.level))
    }

    reached = Milestone { level: action.level, climbed }
  }

  reached
}

fn Chains.when_met(edit self, need: Need) -> Milestone {
  slot = outlook.slot(need)
  if @met[slot] is some(known) { return known }

  // This ends a circle of states that need each other.
  @met[slot] = Milestone { level: @now.level }
  reached = @after_steps(need.state, steps_until(@puzzle, @now, need))
  @met[slot] = reached
  reached
}

// How far a visit is from its end. It usually falls with each useful step.
pub data Stage { task_steps_left: Int, state_steps_first: Int }
pub Stage is Ordered

pub fn stage(puzzle: Puzzle, now: Situation) -> Stage {
  var task_steps_left = 0, preparations = List<Int>()
  for id, task in puzzle.jobs[..puzzle.task_count] {
    action = task.actions.get(now.progress[id]) else continue
    task_steps_left += task.actions.size - now.progress[id]
    if not puzzle.is_blocked(now, id) { preparations.push(steps_to_prepare(puzzle, now, action)) }
  }

  Stage {
    task_steps_left,
    state_steps_first: preparations.min() else least_state_work(puzzle, now).state_steps,
  }
}

// Ignores that meeting one need may upset another.
fn steps_to_prepare(puzzle: Puzzle, now: Situation, action: Action) -> Int {
  var needs = copy action.needs, next = 0, total = 0
  while next < needs.size {
    need = needs[next]
    count = steps_until(puzzle, now, need)
    total += count
    for ahead in 0..count {
      for earlier in action_ahead(puzzle, now, need.state, ahead).needs {
        needs.push_unique(earlier)
      }
    }

    next += 1
  }

  total
}

fn steps_until(puzzle: Puzzle, now: Situation, need: Need) -> Int {
  gap = puzzle.progress_for(need) - now.progress[need.state]
  if gap < 0 { gap + puzzle.jobs[need.state].actions.size } else { gap }
}

fn action_ahead(puzzle: Puzzle, now: Situation, job: JobId, ahead: Int) -> read Action {
  from puzzle

  actions = puzzle.jobs[job].actions
  actions[(now.progress[job] + ahead) % actions.size]
}
