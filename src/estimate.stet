// Estimates of what's left of a visit, which guide the search.
import ./catalog { Metres, Need }
import ./outlook
import ./site { Action, Cost, Job, JobId, LevelId, Site, Situation }

// A floor under the whole visit's cost. It must never be too high, since a route that meets it is
// called the least possible.
pub fn least_total(visit: Site, now: Situation, so_far: Cost) -> Cost {
  left = least_state_work(visit, now)
  Cost {
    ..so_far,
    climbed: so_far.climbed + least_climb(visit, now),
    state_minutes: so_far.state_minutes + left.minutes,
    state_steps: so_far.state_steps + left.steps,
  }
}

type Work { minutes: Int = 0, steps: Int = 0 }

fn Work.add(edit self, job: Job, first_step: Size) {
  actions = job.actions[first_step..]
  @minutes += actions.sum(action => action.minutes)
  @steps += actions.size * (1 + job.twins.size)
}

// A state that's under way has to finish its round. One that's sure to be needed, and is undone or
// being undone, has a whole round to come.
fn least_state_work(visit: Site, now: Situation) -> Work {
  certain = outlook.certain_needs(visit, now)
  var total = Work {}
  for state in visit.task_count..visit.jobs.size {
    job = visit.jobs[state]
    progress = now.progress[state]
    if progress > 0 { total.add(job, progress) }

    entered = Need { state, is_entered: true }
    if certain.has(entered) and (progress == 0 or progress > visit.progress_for(entered)) {
      total.add(job, 0)
    }
  }

  total
}

// The most climbing along any one chain of steps that have to follow each other.
fn least_climb(visit: Site, now: Situation) -> Metres {
  var chains = Chains { visit, now, met: List.filled(2 * visit.jobs.size, none) }
  var most = visit.rise_to_leave(now.level)
  for id, job in visit.jobs {
    if not visit.is_unfinished(now, id) { continue }
    end = chains.after_steps(id, job.actions.size - now.progress[id])
    most = max(most, end.climbed + visit.rise_to_leave(end.level))
  }

  most
}

// Where the crew is at some step, and the least that it can have climbed by then.
type Milestone { level: LevelId, climbed: Metres = 0 }

fn Milestone.climbed_by(self, visit: Site, level: LevelId) -> Metres {
  @climbed + visit.rise(@level, level)
}

type Chains { visit: read Site, now: read Situation, met: List<Milestone?> }

fn Chains.after_steps(edit self, job: JobId, count: Int) -> Milestone {
  visit = @visit
  var reached = Milestone { level: @now.level }
  for ahead in 0..count {
    action = action_ahead(visit, @now, job, ahead)
    var climbed = reached.climbed_by(visit, action.level)
    for need in action.needs {
      climbed = max(climbed, @when_met(need).climbed_by(visit, action.level))
    }

    reached = Milestone { level: action.level, climbed }
  }

  reached
}

fn Chains.when_met(edit self, need: Need) -> Milestone {
  slot = outlook.slot(need)
  if @met[slot] is some(known) { return known }

  // This ends a circle of states that need each other.
  @met[slot] = Milestone { level: @now.level }
  reached = @after_steps(need.state, steps_until(@visit, @now, need))
  @met[slot] = reached
  reached
}

// How far a visit is from its end. It usually falls with each useful step.
pub data Stage { task_steps_left: Int, state_steps_first: Int }
pub Stage is Ordered

pub fn stage(visit: Site, now: Situation) -> Stage {
  var task_steps_left = 0, preparations = List<Int>()
  for id, task in visit.jobs[..visit.task_count] {
    action = task.actions.get(now.progress[id]) else continue
    task_steps_left += task.actions.size - now.progress[id]
    if not visit.is_blocked(now, id) { preparations.push(steps_to_prepare(visit, now, action)) }
  }

  Stage {
    task_steps_left,
    state_steps_first: preparations.min() else least_state_work(visit, now).steps,
  }
}

// Ignores that meeting one need may upset another.
fn steps_to_prepare(visit: Site, now: Situation, action: Action) -> Int {
  var needs = copy action.needs, next = 0, total = 0
  while next < needs.size {
    need = needs[next]
    count = steps_until(visit, now, need)
    total += count
    for ahead in 0..count {
      for earlier in action_ahead(visit, now, need.state, ahead).needs {
        needs.push_unique(earlier)
      }
    }

    next += 1
  }

  total
}

fn steps_until(visit: Site, now: Situation, need: Need) -> Int {
  gap = visit.progress_for(need) - now.progress[need.state]
  if gap < 0 { gap + visit.jobs[need.state].actions.size } else { gap }
}

fn action_ahead(visit: Site, now: Situation, job: JobId, ahead: Int) -> read Action {
  from visit

  actions = visit.jobs[job].actions
  actions[(now.progress[job] + ahead) % actions.size]
}
