// A slow planner that tries every step in every situation, a crew that counts what it uses, and
// random visits to try them on. They're written from the rules in NOTES.md, and call none of the
// program's functions.
import random
import ./catalog {
  Amount, Height, Item, Level, Meal, Metres, Need, Procedure, ProcedureId, Quantity, Step, Visit,
  Window,
}
import ./checklist { Checklist, Line }

pub data Sample { procedures: List<Procedure>, tasks: List<ProcedureId> }

// One level is below the boarding height, and two have the same height.
const heights: [Height] = [0, 100, 100, 40, -5]

pub fn random_visit(seed: Int, states: Size, tasks: Size) -> Sample {
  var rng = random.new(seed), procedures = List<Procedure>()
  for id in 0..states {
    // Most states depend only on earlier ones, so that most visits are possible.
    known = if rng.chance(0.1) { states } else { id }
    entering = random_steps(edit rng, 2, known, 0.2)
    procedures.push(Procedure {
      name: "state {id}",
      kind: :state(entering.size, "not state {id}"),
      holds: random_needs(edit rng, known, 0.3),
      steps: entering + random_steps(edit rng, 2, known, 0.1),
    })
  }

  for number in 0..tasks {
    holds = random_needs(edit rng, states, 0.35)
    procedures.push(Procedure {
      name: "task {number}",
      kind: :task,
      holds,
      steps: random_steps(edit rng, 3, states, 0.25),
    })
  }

  Sample { procedures, tasks: List.filled_by(tasks, number => states + number) }
}

fn random_steps(edit rng: random.Rng, most: Int, states: Size, chance: F64) -> List<Step> {
  var steps = List<Step>(), level = rng.below(heights.size)
  for _ in 0..rng.between(1, most) {
    if rng.chance(0.5) { level = rng.below(heights.size) }
    steps.push(Step {
      text: "step",
      level: Level { name: "level {level}", height: heights[level] },
      needs: random_needs(edit rng, states, chance),
    })
  }

  steps
}

fn random_needs(edit rng: random.Rng, states: Size, chance: F64) -> List<Need> {
  var needs = List<Need>()
  for _ in 0..2 {
    if states > 0 and rng.chance(chance) {
      needs.push(Need { state: rng.below(states), is_entered: rng.chance(0.7) })
    }
  }

  needs
}

// Gives some levels needs, though never of a state that has a step there, as the reader refuses
// that.
pub fn random_visit_with_level_needs(seed: Int, states: Size, tasks: Size) -> Sample {
  var rng = random.new(seed + 1), sample = random_visit(seed, states, tasks)
  for level in 0..heights.size {
    name = "level {level}"
    needs = random_needs(edit rng, states, 0.3).filter(need => {
      sample.procedures[need.state].steps.all(step => step.level.name != name)
    })

    for edit procedure in sample.procedures {
      for edit step in procedure.steps {
        if step.level.name == name { step.level.needs = needs }
      }
    }
  }

  sample
}

// Each task goes through several states, some of which exclude each other, and mostly on one
// level. So the order of the tasks decides which states are entered twice.
pub fn random_visit_with_clashes(seed: Int, states: Size, tasks: Size) -> Sample {
  var rng = random.new(seed + 1), sample = random_visit(seed, states, tasks)
  for id in 0..sample.procedures.size {
    edit procedure = sample.procedures[id]
    if id >= states {
      procedure.holds = []
    } else if id > 0 and rng.chance(0.7) {
      procedure.holds = [Need { state: rng.below(id), is_entered: false }]
    }

    for edit step in procedure.steps {
      if rng.chance(0.9) { step.level = Level { name: "level 1", height: heights[1] } }
      if id >= states {
        step.needs = [Need { state: rng.below(states), is_entered: true }]
      }
    }
  }

  sample
}

// Most of the states' steps need other states, so that one is often changed just to change another.
pub fn random_visit_with_interlocks(seed: Int, states: Size, tasks: Size) -> Sample {
  var rng = random.new(seed + 1), sample = random_visit(seed, states, tasks)
  for id in 0..sample.procedures.size {
    for edit step in sample.procedures[id].steps {
      step.needs = random_needs(edit rng, states, 0.35).filter(need => need.state != id)
    }
  }

  sample
}

// Adds copies of a state, which are needed wherever it is. They can all be changed whenever it is,
// so they don't alter whether the visit is possible, or its least climb.
pub fn with_copies(take sample: Sample, state: ProcedureId, count: Size) -> Sample {
  copies = List.filled_by(count, number => ProcedureId(sample.procedures.size + number))
  sample.procedures.grow_by(count, sample.procedures[state])
  for edit procedure in sample.procedures {
    procedure.holds += needs_of_copies(procedure.holds, state, copies)
    for edit step in procedure.steps { step.needs += needs_of_copies(step.needs, state, copies) }
  }

  sample
}

fn needs_of_copies(needs: [Need], state: ProcedureId, copies: [ProcedureId]) -> List<Need> {
  needs
    .filter(need => need.state == state)
    .flat_map(need => { copies.map(id => Need { ..need, state: id }) })
}

pub fn with_one_change(seed: Int, take sample: Sample) -> Sample {
  var rng = random.new(seed + 6)
  edit procedure = sample.procedures[rng.below(sample.procedures.size)]
  at = rng.below(procedure.steps.size)
  match rng.below(6) {
    0 => procedure.steps[at].level = Level { name: "ledge", height: 70 }
    1 => _ = procedure.holds.pop()
    2 => _ = procedure.steps[at].needs.pop()
    3 => if procedure.steps[at].needs.pop() is some(need) { procedure.holds.push(need) }
    4 => if edit procedure.steps[at].needs.last() is some(need) {
      need.is_entered = not need.is_entered
    }
    else => if procedure.kind is :state(_, opposite) { procedure.kind = :state(1, opposite) }
  }

  sample
}

// Half the steps are quick, so that the fewest steps often aren't the fewest minutes.
pub fn with_times(seed: Int, take sample: Sample) -> Sample {
  var rng = random.new(seed + 2)
  for edit procedure in sample.procedures {
    for edit step in procedure.steps {
      step.takes = if rng.chance(0.5) { rng.between(1, 2) } else { rng.between(1, 60) }
    }
  }

  sample
}

// The window may be too short for any task, or long enough for them all.
pub fn random_visit_with_window(seed: Int, states: Size, tasks: Size) -> (List<Procedure>, Visit) {
  untimed = if seed / 2 % 2 == 0 {
    random_visit_with_level_needs(seed, states, tasks)
  } else {
    random_visit_with_clashes(seed, states, tasks)
  }

  (with_times(seed, untimed).procedures, in_random_window(seed, untimed.tasks))
}

pub fn in_random_window(seed: Int, take tasks: List<ProcedureId>) -> Visit {
  var rng = random.new(seed + 3)
  rng.shuffle(edit tasks)
  opens = rng.below(200)
  window = Window {
    opens,
    closes: opens + rng.between(1, 100 * tasks.size),
    ascent: rng.between(1, 12),
    descent: rng.between(1, 8),
  }

  var musts = List<ProcedureId>()
  for task in tasks {
    if rng.chance(0.15) { musts.push(task) }
  }

  Visit { turbine: "A1", tasks, musts, window }
}

// The break may be due at any time in the window.
pub fn with_meal(seed: Int, visit: Visit) -> Visit {
  var rng = random.new(seed + 4)
  window = visit.window else panic("there's only a break with a window")
  meal = Meal { minutes: rng.between(1, 60), due: rng.between(window.opens, window.closes) }
  Visit { ..visit, window: Window { ..window, meal } }
}

pub const items: List<Item> = [
  Item { name: "jack", kind: :tool },
  Item { name: "nøkkel", kind: :tool },
  Item { name: "torque wrench", kind: :tool },
  Item { name: "grease", kind: :consumable("kg") },
  Item { name: "gear oil", kind: :consumable("l") },
  Item { name: "rag", kind: :consumable(none) },
]

// A visit whose steps take tools and consumables, and can be told apart by their text. Its
// levels have needs unless that would make it impossible, and so leave no pack to test.
pub fn random_visit_with_items(seed: Int) -> Sample {
  var rng = random.new(seed), sample = random_visit_with_level_needs(seed, states: 3, tasks: 3)
  if least_cost(sample) is none { sample = random_visit(seed, states: 3, tasks: 3) }
  for edit procedure in sample.procedures {
    procedure.keeps = random_amounts(edit rng).filter(amount => amount.item.kind is :tool)
    for index in 0..procedure.steps.size {
      procedure.steps[index].text = "step {index} of {procedure.name}"
      procedure.steps[index].uses = random_amounts(edit rng)
    }
  }

  sample
}

fn random_amounts(edit rng: random.Rng) -> List<Amount> {
  var amounts = List<Amount>()
  for item in items {
    // The common items overlap and add up, and the rare ones get bags of their own.
    if not rng.chance(if item.name is "jack" | "grease" { 0.3 } else { 0.08 }) { continue }
    has_unit = item.kind is :consumable(some(_))
    portion: Quantity = if not has_unit or rng.chance(0.5) { 1 } else { 0.125 }
    amounts.push(Amount { item, quantity: portion * rng.between(1, 10) })
  }

  amounts
}

// Follows a crew that fetches more of an item whenever it runs short.
pub fn fetched(list: Checklist, item: Item) -> Quantity {
  var total: Quantity = 0, spare: Quantity = 0
  for line in list.lines {
    procedure = list.procedures[line.procedure]
    var taken = copy procedure.steps[line.step].uses
    var returned = taken.filter(amount => amount.item.kind is :tool)
    if line.step == 0 { taken.extend(procedure.keeps) }
    if line.step + 1 == procedure.steps.size { returned.extend(procedure.keeps) }
    for amount in taken.filter(amount => amount.item == item) { spare -= amount.quantity }
    if spare < 0 {
      total -= spare
      spare = 0
    }

    for amount in returned.filter(amount => amount.item == item) { spare += amount.quantity }
  }

  total
}

pub type Choice =
  | done(tasks: List<ProcedureId>, minutes_over: List<(ProcedureId, Int)>)
  | musts_over(Int)
  | nothing_fits
  | impossible

// Follows the rules for choosing in README.md.
pub fn choose(procedures: [Procedure], visit: Visit) -> Choice {
  window = visit.window else panic("there's only a choice with a window")
  if least_cost(only(procedures, visit.tasks)) is none { return :impossible }
  if lateness(procedures, visit.tasks, window) <= 0 { return :done(visit.tasks, []) }

  var taken = copy visit.musts
  musts_late = lateness(procedures, taken, window)
  if musts_late > 0 { return :musts_over(musts_late) }
  for _ in visit.tasks {
    for task in visit.tasks {
      if not taken.has(task) and lateness(procedures, taken + [task], window) <= 0 {
        taken.push(task)
      }
    }
  }

  if taken.is_empty() { return :nothing_fits }
  left = visit.tasks.filter(task => not taken.has(task))
  :done(
    visit.tasks.filter(task => taken.has(task)),
    left.map(task => (task, lateness(procedures, taken + [task], window))),
  )
}

// The states come first, so they keep their ids.
fn only(procedures: [Procedure], tasks: [ProcedureId]) -> Sample {
  states = procedures.filter(procedure => procedure.kind is not :task)
  Sample {
    procedures: states + tasks.map(task => procedures[task]),
    tasks: List.filled_by(tasks.size, number => states.size + number),
  }
}

// The crew ends where it began, so it descends as far as it climbs.
pub fn lateness(procedures: [Procedure], tasks: [ProcedureId], window: Window) -> Int {
  (metres, minutes, _) =
    least_timed_cost(only(procedures, tasks)) else panic("they're all possible")
  seconds = (metres * (window.ascent + window.descent)).to_int(:up)
  var leaves = 60 * (window.opens + minutes) + seconds
  if window.meal is some(meal) and leaves > 60 * meal.due { leaves += 60 * meal.minutes }
  (leaves + 59) / 60 - window.closes
}

data Position { height: Height, done: List<Int> }

// Returns the fewest metres climbed, and for those the fewest steps that change a state.
pub fn least_cost(sample: Sample) -> (Metres, Int)? {
  (metres, _, changes) = try cheapest(sample, is_timed: false)
  (metres, changes)
}

// Returns the fewest metres climbed, then minutes spent on steps, then steps that change a state.
pub fn least_timed_cost(sample: Sample) -> (Metres, Int, Int)? { cheapest(sample, is_timed: true) }

fn cheapest(sample: Sample, is_timed: Bool) -> (Metres, Int, Int)? {
  start = Position { height: 0, done: List.filled(sample.procedures.size, 0) }
  var costs = Map<Position, (Metres, Int, Int)>()
  var changed = Deque<Position>()
  var totals = List<(Metres, Int, Int)>()
  costs[start] = (0, 0, 0)
  changed.push_back(start)
  while changed.pop_front() is some(here) {
    (metres, minutes, changes) = copy costs[here]
    if is_all_done(sample.procedures, here.done) {
      totals.push((metres + max(-here.height, 0), minutes, changes))
    }

    for id, procedure in sample.procedures {
      if not is_allowed(sample.procedures, here.done, id) { continue }
      next = Position {
        height: procedure.steps[here.done[id]].level.height,
        done: after_step(sample.procedures, here.done, id),
      }

      is_state = procedure.kind is not :task
      takes = if is_timed { procedure.steps[here.done[id]].takes else panic("no time") } else { 0 }
      cost = (
        metres + max(next.height - here.height, 0),
        minutes + takes,
        changes + if is_state { 1 } else { 0 },
      )
      if costs.get(next) is some(known) and known <= cost { continue }
      costs[next] = cost
      changed.push_back(next)
    }
  }

  totals.min()
}

// Takes safe steps at random until all the work happens to be done, or gives up.
pub fn wander(seed: Int, procedures: [Procedure]) -> List<Line>? {
  var rng = random.new(seed + 5), done = List.filled(procedures.size, 0), lines = List<Line>()
  for _ in 0..1000 {
    id = rng.below(procedures.size)
    if not is_allowed(procedures, done, id) { continue }
    lines.push(Line { procedure: id, step: done[id] })
    done = after_step(procedures, done, id)
    if is_all_done(procedures, done) { return lines }
  }

  none
}

// Tries keeping and striking out each line, and returns the fewest that safely do the same work.
pub fn fewest_lines(procedures: [Procedure], lines: [Line]) -> Int {
  var all_kept = List.filled(procedures.size, 0), fewest = Map<List<Int>, Int>()
  fewest[all_kept] = 0
  for line in lines {
    all_kept = after_step(procedures, all_kept, line.procedure)
    for done, kept in copy fewest {
      if done[line.procedure] == line.step and is_allowed(procedures, done, line.procedure) {
        edit least = fewest.get_or_insert(after_step(procedures, done, line.procedure), kept + 1)
        least = min(least, kept + 1)
      }
    }
  }

  fewest[all_kept]
}

fn after_step(procedures: [Procedure], take done: List<Int>, id: Size) -> List<Int> {
  done[id] += 1
  if procedures[id].kind is not :task and done[id] == procedures[id].steps.size { done[id] = 0 }
  done
}

fn is_all_done(procedures: [Procedure], done: [Int]) -> Bool {
  done == procedures.map(each_one => if each_one.kind is :task { each_one.steps.size } else { 0 })
}

fn is_allowed(procedures: [Procedure], done: [Int], id: Size) -> Bool {
  procedure = procedures[id]
  step = procedure.steps.get(done[id]) else return false
  for need in procedure.holds + step.needs + step.level.needs {
    :state(entering, _) = procedures[need.state].kind else return false
    if done[need.state] != (if need.is_entered { entering } else { 0 }) { return false }
  }

  for other_id, other in procedures {
    if other_id == id or done[other_id] == 0 or done[other_id] == other.steps.size { continue }
    if other.holds.any(need => need.state == id) { return false }
    if procedure.kind is :task and other.kind is :task {
      theirs = everything_needed(procedures, other)
      for (state, is_entered) in everything_needed(procedures, procedure) {
        if theirs.has((state, not is_entered)) { return false }
      }
    }
  }

  true
}

fn everything_needed(procedures: [Procedure], task: Procedure) -> Set<(Int, Bool)> {
  var needed = Set<(Int, Bool)>()
  for need in task.holds + task.steps.flat_map(step => step.needs + step.level.needs) {
    needed.add((need.state, need.is_entered))
  }

  for _ in procedures {
    for id, state in procedures {
      if not needed.has((id, true)) { continue }
      for need in state.holds { needed.add((need.state, need.is_entered)) }
    }
  }

  needed
}
