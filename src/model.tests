// A slow planner that tries every step in every situation, and a crew that counts what it uses.
// They're written from the rules in NOTES.md and README.md, and call none of the program's
// functions.
import random
import ./catalog { Height, Item, Metres, Procedure, ProcedureId, Quantity, Visit, Window }
import ./checklist { Checklist, Line }
import ./samples { Sample }

// Follows a crew that fetches more of an item whenever it runs short.
pub fn fetched(list: Checklist, item: Item) -> Quantity {
  var total: Quantity = 0, spare: Quantity = 0
  for line in list.lines {
    procedure = list.procedures[line.procedure]
    var taken = copy procedure.steps[line.step].uses
    var returned = taken.filter(amount => amount.item.kind is :tool)
    if line.step == 0 { taken.extend(procedure.keeps) }
    if line.step + 1 == procedure.steps.size { returned.extend(procedure.keeps) }
    for amount in taken.filter(amount => amount.item == item) { spare -= amount.quantity }
    if spare < 0 {
      total -= spare
      spare = 0
    }

    for amount in returned.filter(amount => amount.item == item) { spare += amount.quantity }
  }

  total
}

pub type Choice =
  | done(tasks: List<ProcedureId>, minutes_over: List<(ProcedureId, Int)>)
  | musts_over(Int)
  | nothing_fits
  | impossible

// Follows the rules for choosing in README.md.
pub fn choose(procedures: [Procedure], visit: Visit) -> Choice {
  window = visit.window else panic("there's only a choice with a window")
  if least_effort(Sample { procedures, tasks: visit.tasks }) is none { return :impossible }
  if lateness(procedures, visit.tasks, window) <= 0 { return :done(visit.tasks, []) }

  var taken = copy visit.musts
  musts_late = lateness(procedures, taken, window)
  if musts_late > 0 { return :musts_over(musts_late) }
  for _ in visit.tasks {
    for task in visit.tasks {
      if not taken.has(task) and lateness(procedures, taken + [task], window) <= 0 {
        taken.push(task)
      }
    }
  }

  if taken.is_empty() { return :nothing_fits }
  left = visit.tasks.filter(task => not taken.has(task))
  :done(
    visit.tasks.filter(task => taken.has(task)),
    left.map(task => (task, lateness(procedures, taken + [task], window))),
  )
}

// The crew ends where it began, so it descends as far as it climbs.
pub fn lateness(procedures: [Procedure], tasks: [ProcedureId], window: Window) -> Int {
  least =
    least_effort(Sample { procedures, tasks }, is_timed: true) else panic("they're all possible")
  seconds = (least.metres * (window.ascent + window.descent)).to_int(:up)
  var leaves = 60 * (window.opens + least.minutes) + seconds
  if window.meal is some(meal) and leaves > 60 * meal.due { leaves += 60 * meal.minutes }
  (leaves + 59) / 60 - window.closes
}

data Position { height: Height, done: List<Int> }

// The metres climbed, the minutes spent on steps if they're timed, and the steps that change a
// state.
pub data Effort { metres: Metres = 0, minutes: Int = 0, changes: Int = 0 }

pub Effort is Ordered

// Returns none if the tasks can't be done.
pub fn least_effort(sample: Sample, is_timed: Bool = false) -> Effort? {
  var start = Position { height: 0, done: List.filled(sample.procedures.size, 0) }
  for id, procedure in sample.procedures {
    // A task that isn't due is as good as done.
    if procedure.kind is :task and not sample.tasks.has(id) {
      start.done[id] = procedure.steps.size
    }
  }

  var efforts = Map<Position, Effort>()
  var changed = Deque<Position>()
  var totals = List<Effort>()
  efforts[start] = Effort {}
  changed.push_back(start)
  while changed.pop_front() is some(here) {
    so_far = copy efforts[here]
    if is_all_done(sample.procedures, here.done) {
      totals.push(Effort { ..so_far, metres: so_far.metres + max(-here.height, 0) })
    }

    for id, procedure in sample.procedures {
      if not is_allowed(sample.procedures, here.done, id) { continue }
      next = Position {
        height: procedure.steps[here.done[id]].level.height,
        done: after_step(sample.procedures, here.done, id),
      }

      is_state = procedure.kind is not :task
      takes = if is_timed { procedure.steps[here.done[id]].takes else panic("no time") } else { 0 }
      effort = Effort {
        metres: so_far.metres + max(next.height - here.height, 0),
        minutes: so_far.minutes + takes,
        changes: so_far.changes + if is_state { 1 } else { 0 },
      }

      if efforts.get(next) is some(known) and known <= effort { continue }
      efforts[next] = effort
      changed.push_back(next)
    }
  }

  totals.min()
}

// Takes safe steps at random until all the work happens to be done, or gives up.
pub fn wander(seed: Int, procedures: [Procedure]) -> List<Line>? {
  var rng = random.new(seed + 5), done = List.filled(procedures.size, 0), lines = List<Line>()
  for _ in 0..1000 {
    id = rng.below(procedures.size)
    if not is_allowed(procedures, done, id) { continue }
    lines.push(Line { procedure: id, step: done[id] })
    done = after_step(procedures, done, id)
    if is_all_done(procedures, done) { return lines }
  }

  none
}

// Tries keeping and striking out each line, and returns the fewest that safely do the same work.
pub fn fewest_lines(procedures: [Procedure], lines: [Line]) -> Int {
  var all_kept = List.filled(procedures.size, 0), fewest = Map<List<Int>, Int>()
  fewest[all_kept] = 0
  for line in lines {
    all_kept = after_step(procedures, all_kept, line.procedure)
    for done, kept in copy fewest {
      if done[line.procedure] == line.step and is_allowed(procedures, done, line.procedure) {
        edit least = fewest.get_or_insert(after_step(procedures, done, line.procedure), kept + 1)
        least = min(least, kept + 1)
      }
    }
  }

  fewest[all_kept]
}

fn after_step(procedures: [Procedure], take done: List<Int>, id: Size) -> List<Int> {
  done[id] += 1
  if procedures[id].kind is not :task and done[id] == procedures[id].steps.size { done[id] = 0 }
  done
}

fn is_all_done(procedures: [Procedure], done: [Int]) -> Bool {
  done == procedures.map(each_one => if each_one.kind is :task { each_one.steps.size } else { 0 })
}

fn is_allowed(procedures: [Procedure], done: [Int], id: Size) -> Bool {
  procedure = procedures[id]
  step = procedure.steps.get(done[id]) else return false
  for need in procedure.holds + step.needs + step.level.needs {
    :state(entering, _) = procedures[need.state].kind else return false
    if done[need.state] != (if need.is_entered { entering } else { 0 }) { return false }
  }

  for other_id, other in procedures {
    if other_id == id or done[other_id] == 0 or done[other_id] == other.steps.size { continue }
    if other.holds.any(need => need.state == id) { return false }
    if procedure.kind is :task and other.kind is :task {
      theirs = everything_needed(procedures, other)
      for (state, is_entered) in everything_needed(procedures, procedure) {
        if theirs.has((state, not is_entered)) { return false }
      }
    }
  }

  true
}

fn everything_needed(procedures: [Procedure], task: Procedure) -> Set<(Int, Bool)> {
  var needed = Set<(Int, Bool)>()
  for need in task.holds + task.steps.flat_map(step => step.needs + step.level.needs) {
    needed.add((need.state, need.is_entered))
  }

  for _ in procedures {
    for id, state in procedures {
      if not needed.has((id, true)) { continue }
      for need in state.holds { needed.add((need.state, need.is_entered)) }
    }
  }

  needed
}
