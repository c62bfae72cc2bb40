// Narrows a search to the choices that matter. A step is taken without a choice only if some
// cheapest route takes it next, and is left out only if no cheapest route does.
import ./outlook { Needs }
import ./puzzle { JobId, Leg, Puzzle, Score, Situation }

// Returns a leg for each of the jobs whose next step is worth trying, carried on until there's
// another choice to make.
pub fn next_legs(puzzle: Puzzle, now: Situation, score: Score, jobs: [JobId]) -> List<Leg> {
  ahead = Ahead(puzzle, now)
  var legs = List<Leg>()
  for job in jobs {
    if is_pointless(puzzle, now, ahead, job) or not puzzle.can_advance(now, job) { continue }
    var leg = Leg { end: copy now, score }
    work_on(puzzle, edit leg, job)
    take_free_steps(puzzle, edit leg)
    legs.push(leg)
  }

  legs
}

type Ahead { certain: Needs, possible: Needs }

fn Ahead.new(puzzle: Puzzle, now: Situation) -> Ahead {
  Ahead {
    certain: outlook.certain_needs(puzzle, now),
    possible: outlook.possible_needs(puzzle, now),
  }
}

// Whether the job could get in the way of anything by being under way.
fn Ahead.is_contested(self, puzzle: Puzzle, job: JobId) -> Bool {
  puzzle.jobs[job].implied.any(need => @possible.has(need.opposite()))
}

fn Ahead.is_best_entered(self, puzzle: Puzzle, state: JobId) -> Bool {
  @certain.has_entered(state) and not @is_contested(puzzle, state)
}

fn is_pointless(puzzle: Puzzle, now: Situation, ahead: Ahead, job: JobId) -> Bool {
  match puzzle.phase(now, job) {
    :undone => not ahead.possible.has_entered(job)
    :entered => {
      // If the first step of undoing the state needs it, that may be the only need that's left.
      undoing = puzzle.jobs[job].actions[now.progress[job]]
      ahead.is_best_entered(puzzle, job) and not undoing.needs.any(need => need.state == job)
    }
    :unbegun | :partway => false
    :finished => true
  }
}

// Takes the steps on the crew's level that nothing is gained by putting off.
fn take_free_steps(puzzle: Puzzle, edit leg: Leg) {
  loop {
    // This goes stale as steps are taken, but safely: possible needs only get fewer, and a state
    // that's certain to be entered stays so until it is.
    ahead = Ahead(puzzle, leg.end)
    lines_before = leg.lines.size
    for job in 0..puzzle.jobs.size {
      if is_next_here(puzzle, leg.end, job)
          and is_free(puzzle, leg.end, ahead, job)
          and puzzle.can_advance(leg.end, job) {
        work_on(puzzle, edit leg, job)
      }
    }

    if leg.lines.size == lines_before { return }
  }
}

fn is_free(puzzle: Puzzle, now: Situation, ahead: Ahead, job: JobId) -> Bool {
  match puzzle.phase(now, job) {
    :undone => ahead.is_best_entered(puzzle, job)
    :entered => not ahead.possible.has_entered(job)
    :unbegun => not ahead.is_contested(puzzle, job) or can_finish_here(puzzle, now, job)
    :partway => true
    :finished => false
  }
}

fn can_finish_here(puzzle: Puzzle, now: Situation, task: JobId) -> Bool {
  puzzle.jobs[task].actions.all(action => {
    action.level == now.level and action.needs.all(need => puzzle.is_in_force(now, need))
  })
}

// Takes the job's next step, and goes on while it's partway and can continue on that level.
fn work_on(puzzle: Puzzle, edit leg: Leg, job: JobId) {
  puzzle.advance(edit leg, job)
  while puzzle.phase(leg.end, job) is :partway
      and is_next_here(puzzle, leg.end, job)
      and puzzle.can_advance(leg.end, job) {
    puzzle.advance(edit leg, job)
  }
}

fn is_next_here(puzzle: Puzzle, now: Situation, job: JobId) -> Bool {
  puzzle.jobs[job].actions.get(now.progress[job])?.level == now.level
}
