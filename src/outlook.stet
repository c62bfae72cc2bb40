// Which needs lie ahead of a situation.
import ./catalog { Need }
import ./puzzle { Action, JobId, Puzzle, Situation }

// The needs that every way of finishing the visit has to meet.
pub fn certain_needs(puzzle: Puzzle, now: Situation) -> Needs {
  needs_ahead(puzzle, now, counts_second_entries: false)
}

// The needs that any sensible way of finishing the visit might meet.
pub fn possible_needs(puzzle: Puzzle, now: Situation) -> Needs {
  needs_ahead(puzzle, now, counts_second_entries: true)
}

pub type Needs { flags: List<Bool> }

pub fn Needs.has(self, need: Need) -> Bool { @flags[slot(need)] }

pub fn Needs.has_entered(self, state: JobId) -> Bool { @has(Need { state, is_entered: true }) }

// Where a need goes in a list that has two places for each job.
pub fn slot(need: Need) -> Int {
  2 * need.state + if need.is_entered { 1 } else { 0 }
}

fn needs_ahead(puzzle: Puzzle, now: Situation, counts_second_entries: Bool) -> Needs {
  var found = Needs { flags: List.filled(2 * puzzle.jobs.size, false) }, to_enter = List<JobId>()
  for id, job in puzzle.jobs {
    if puzzle.is_unfinished(now, id) {
      found.add_from(job.actions[now.progress[id]..], edit to_enter)
    }
  }

  while to_enter.pop() is some(state) {
    if counts_second_entries or now.progress[state] == 0 {
      found.add_from(puzzle.jobs[state].actions, edit to_enter)
    }
  }

  found
}

fn Needs.add_from(edit self, actions: [Action], edit to_enter: List<JobId>) {
  for action in actions {
    for need in action.needs {
      if need.is_entered and not @has(need) { to_enter.push(need.state) }
      @flags[slot(need)] = true
    }
  }
}
