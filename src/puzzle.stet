// One visit as a puzzle: the situations that the crew can be in, and the steps between them.
import ./catalog { Height, Level, Metres, Need, Procedure, ProcedureId }
import ./checklist { Line }
import ./ranking { Cost }
import ./twins { Groups }

// A position in a Puzzle's jobs. Within a Puzzle, a Need names its state by this too.
pub type JobId = Size

// A position in a Puzzle's heights.
pub type LevelId = Size
const boarding: LevelId = 0

// A step's level, its needs together with its level's and what its job holds, and what it costs
// once the crew is on that level.
pub data Action { level: LevelId, needs: List<Need>, cost: Cost }

// A task that's due, or a state that one may depend on. A state stands for its twins too.
pub data Job {
  procedure: ProcedureId,
  entered_at: Size?,  // A state's progress when it's entered. A task has none.
  actions: List<Action>,
  blockers: List<JobId>,  // The jobs that stop this one for as long as they're under way.
  implied: List<Need>,    // All that a task needs at any step, or that a state keeps in force.
}

pub fn Job.depends_on(self, other: JobId) -> Bool {
  @blockers.has(other) or @actions.any(action => action.needs.any(need => need.state == other))
}

// The first `task_count` jobs are the tasks, and the rest are states.
pub data Puzzle { jobs: List<Job>, task_count: Size, heights: List<Height> }

// `progress` counts the steps done of each job. A state's returns to 0 when it has been undone.
pub data Situation { level: LevelId, progress: List<Size> }

// Of two routes that cost the same, the search prefers the one that changes level less often.
pub data Score { cost: Cost = Cost {}, level_changes: Int = 0 }

pub Score is Ordered

pub fn Puzzle.new(procedures: [Procedure], groups: Groups, is_timed: Bool) -> Puzzle {
  ids = groups.leaders()
  builder = Builder { procedures, groups, ids, levels: levels_of(procedures, ids), is_timed }
  Puzzle {
    jobs: ids.map(id => builder.job(id)),
    task_count: ids.count(id => procedures[id].kind is :task),
    heights: builder.levels.map(level => level.height),
  }
}

// The boarding level comes first.
fn levels_of(procedures: [Procedure], ids: [ProcedureId]) -> List<Level> {
  var levels: List<Level> = [Level { name: "", height: catalog.boarding_height }]
  for id in ids {
    for step in procedures[id].steps { levels.push_unique(step.level) }
  }

  levels
}

type Builder {
  procedures: [Procedure],
  groups: read Groups,
  ids: [ProcedureId],   // By JobId.
  levels: List<Level>,  // By LevelId.
  is_timed: Bool,
}

fn Builder.job(self, id: ProcedureId) -> Job {
  procedure = @procedures[id]
  Job {
    procedure: id,
    entered_at: if procedure.kind is :state(entering_steps, _) { entering_steps } else { none },
    actions: List.filled_by(procedure.steps.size, at => @action(id, at)),
    blockers: blockers_of(@procedures, @ids, id),
    implied: @renumbered(@groups.of_leaders(implied_by(@procedures, id))),
  }
}

fn Builder.action(self, id: ProcedureId, at: Size) -> Action {
  step = @procedures[id].steps[at]
  var cost = Cost {}
  for member in @groups.members(id) {
    cost.add(ranking.step_cost(@procedures[member], at, @is_timed))
  }

  Action {
    level: @levels.find(step.level) else panic("every step's level was listed"),
    needs: @renumbered(@groups.of_leaders(@procedures[id].holds + step.all_needs())),
    cost,
  }
}

fn Builder.renumbered(self, needs: [Need]) -> List<Need> {
  needs.map(need => Need { ..need, state: @ids.find(need.state) else panic("a leader has a job") })
}

fn implied_by(procedures: [Procedure], id: ProcedureId) -> List<Need> {
  match procedures[id].kind {
    :task => catalog.implied_needs(procedures, procedures[id].all_needs())
    :state(_, _) => catalog.implied_needs(procedures, [Need { state: id, is_entered: true }])
  }
}

// A task waits for its rivals, and a state for whatever holds it.
fn blockers_of(procedures: [Procedure], ids: [ProcedureId], id: ProcedureId) -> List<JobId> {
  var blockers = List<JobId>()
  for job, other in ids {
    is_holder = procedures[other].holds.any(need => need.state == id)
    if is_holder or catalog.are_rivals(procedures, id, other) { blockers.push(job) }
  }

  blockers
}

pub fn Puzzle.arrival(self) -> Situation {
  Situation { level: boarding, progress: List.filled(@jobs.size, 0) }
}

pub fn Puzzle.is_task(self, job: JobId) -> Bool { job < @task_count }

// A task goes from unbegun to finished, and a state between undone and entered.
pub type Phase = unbegun | finished | undone | entered | partway

pub fn Puzzle.phase(self, now: Situation, job: JobId) -> Phase {
  progress = now.progress[job]
  if progress == 0 {
    return if @is_task(job) { :unbegun } else { :undone }
  }

  if progress == @jobs[job].actions.size { return :finished }
  if @jobs[job].entered_at == progress { :entered } else { :partway }
}

pub fn Puzzle.is_under_way(self, now: Situation, job: JobId) -> Bool {
  0 < now.progress[job] < @jobs[job].actions.size
}

pub fn Puzzle.is_blocked(self, now: Situation, job: JobId) -> Bool {
  @jobs[job].blockers.any(blocker => @is_under_way(now, blocker))
}

// Whether the job has steps left that have to be done before the crew leaves.
pub fn Puzzle.is_unfinished(self, now: Situation, job: JobId) -> Bool {
  @is_under_way(now, job) or (@is_task(job) and now.progress[job] == 0)
}

pub fn Puzzle.is_finished(self, now: Situation) -> Bool {
  for job in 0..@jobs.size {
    if @is_unfinished(now, job) { return false }
  }

  true
}

// The progress of the need's state at which the need is in force.
pub fn Puzzle.progress_for(self, need: Need) -> Size {
  if not need.is_entered { return 0 }
  @jobs[need.state].entered_at else panic("a need names a state")
}

pub fn Puzzle.is_in_force(self, now: Situation, need: Need) -> Bool {
  now.progress[need.state] == @progress_for(need)
}

// Whether the rules allow the job's next step, once the crew has gone to its level.
pub fn Puzzle.can_advance(self, now: Situation, job: JobId) -> Bool {
  action = @jobs[job].actions.get(now.progress[job]) else return false
  action.needs.all(need => @is_in_force(now, need)) and not @is_blocked(now, job)
}

// The jobs that each have to take a step before this one can take its next.
pub fn Puzzle.obstacles(self, now: Situation, job: JobId) -> List<JobId> {
  unmet = @jobs[job].actions[now.progress[job]].needs.filter(need => not @is_in_force(now, need))
  unmet.map(need => need.state) + @jobs[job].blockers.filter(blocker => @is_under_way(now, blocker))
}

pub fn Puzzle.rise(self, from: LevelId, to: LevelId) -> Metres {
  max(@heights[to] - @heights[from], 0)
}

// Leaving takes a climb if the crew is below the level where it boarded.
pub fn Puzzle.rise_to_leave(self, from: LevelId) -> Metres { @rise(from, boarding) }

// A stretch of work: its lines, the situation after them, and the visit's whole score until then.
pub data Leg { lines: List<Line> = [], end: Situation, score: Score = Score {} }

pub fn Puzzle.advance(self, edit leg: Leg, job: JobId) {
  actions = @jobs[job].actions
  step = leg.end.progress[job]
  level = actions[step].level
  leg.lines.push(Line { procedure: @jobs[job].procedure, step })
  leg.score.cost.climbed += @rise(leg.end.level, level)
  leg.score.cost.add(actions[step].cost)
  if level != leg.end.level { leg.score.level_changes += 1 }
  leg.end.level = level
  if @is_task(job) {
    leg.end.progress[job] = step + 1
  } else {
    leg.end.progress[job] = (step + 1) % actions.size
  }
}
