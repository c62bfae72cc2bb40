// Random visits for tests, each made from a seed.
import random
import ./catalog {
  Amount, Height, Item, Level, Meal, Need, Procedure, ProcedureId, Quantity, Step, Visit, Window,
}
import ./model

pub data Sample { procedures: List<Procedure>, tasks: List<ProcedureId> }

// One level is below the boarding height, and two have the same height.
const heights: [Height] = [0, 100, 100, 40, -5]

pub fn random_visit(seed: Int, states: Size, tasks: Size) -> Sample {
  var rng = random.new(seed), procedures = List<Procedure>()
  for id in 0..states {
    // Most states depend only on earlier ones, so that most visits are possible.
    known = if rng.chance(0.1) { states } else { id }
    entering = random_steps(edit rng, 2, known, 0.2)
    procedures.push(Procedure {
      name: "state {id}",
      kind: :state(entering.size, "not state {id}"),
      holds: random_needs(edit rng, known, 0.3),
      steps: entering + random_steps(edit rng, 2, known, 0.1),
    })
  }

  for number in 0..tasks {
    holds = random_needs(edit rng, states, 0.35)
    procedures.push(Procedure {
      name: "task {number}",
      kind: :task,
      holds,
      steps: random_steps(edit rng, 3, states, 0.25),
    })
  }

  Sample { procedures, tasks: List.filled_by(tasks, number => states + number) }
}

fn random_steps(edit rng: random.Rng, most: Int, states: Size, chance: F64) -> List<Step> {
  var steps = List<Step>(), level = rng.below(heights.size)
  for _ in 0..rng.between(1, most) {
    if rng.chance(0.5) { level = rng.below(heights.size) }
    steps.push(Step {
      text: "step",
      level: Level { name: "level {level}", height: heights[level] },
      needs: random_needs(edit rng, states, chance),
    })
  }

  steps
}

fn random_needs(edit rng: random.Rng, states: Size, chance: F64) -> List<Need> {
  var needs = List<Need>()
  for _ in 0..2 {
    if states > 0 and rng.chance(chance) {
      needs.push(Need { state: rng.below(states), is_entered: rng.chance(0.7) })
    }
  }

  needs
}

// Gives some levels needs, though never of a state that has a step there, as the reader refuses
// that.
pub fn random_visit_with_level_needs(seed: Int, states: Size, tasks: Size) -> Sample {
  var rng = random.new(seed + 1), sample = random_visit(seed, states, tasks)
  for level in 0..heights.size {
    name = "level {level}"
    needs = random_needs(edit rng, states, 0.3).filter(need => {
      sample.procedures[need.state].steps.all(step => step.level.name != name)
    })

    for edit procedure in sample.procedures {
      for edit step in procedure.steps {
        if step.level.name == name { step.level.needs = needs }
      }
    }
  }

  sample
}

// Each task goes through several states, some of which exclude each other, and mostly on one
// level. So the order of the tasks decides which states are entered twice.
pub fn random_visit_with_clashes(seed: Int, states: Size, tasks: Size) -> Sample {
  var rng = random.new(seed + 1), sample = random_visit(seed, states, tasks)
  for id in 0..sample.procedures.size {
    edit procedure = sample.procedures[id]
    if id >= states {
      procedure.holds = []
    } else if id > 0 and rng.chance(0.7) {
      procedure.holds = [Need { state: rng.below(id), is_entered: false }]
    }

    for edit step in procedure.steps {
      if rng.chance(0.9) { step.level = Level { name: "level 1", height: heights[1] } }
      if id >= states {
        step.needs = [Need { state: rng.below(states), is_entered: true }]
      }
    }
  }

  sample
}

// Most of the states' steps need other states, so that one is often changed just to change another.
pub fn random_visit_with_interlocks(seed: Int, states: Size, tasks: Size) -> Sample {
  var rng = random.new(seed + 1), sample = random_visit(seed, states, tasks)
  for id in 0..sample.procedures.size {
    for edit step in sample.procedures[id].steps {
      step.needs = random_needs(edit rng, states, 0.35).filter(need => need.state != id)
    }
  }

  sample
}

// Adds copies of a state, which are needed wherever it is. They can all be changed whenever it is,
// so they don't alter whether the visit is possible, or its least climb.
pub fn with_copies(take sample: Sample, state: ProcedureId, count: Size) -> Sample {
  copies = List.filled_by(count, number => ProcedureId(sample.procedures.size + number))
  sample.procedures.grow_by(count, sample.procedures[state])
  for edit procedure in sample.procedures {
    procedure.holds += needs_of_copies(procedure.holds, state, copies)
    for edit step in procedure.steps { step.needs += needs_of_copies(step.needs, state, copies) }
  }

  sample
}

fn needs_of_copies(needs: [Need], state: ProcedureId, copies: [ProcedureId]) -> List<Need> {
  needs
    .filter(need => need.state == state)
    .flat_map(need => { copies.map(id => Need { ..need, state: id }) })
}

// Half the steps are quick, so that the fewest steps often aren't the fewest minutes.
pub fn with_times(seed: Int, take sample: Sample) -> Sample {
  var rng = random.new(seed + 2)
  for edit procedure in sample.procedures {
    for edit step in procedure.steps {
      step.takes = if rng.chance(0.5) { rng.between(1, 2) } else { rng.between(1, 60) }
    }
  }

  sample
}

// The window may be too short for any task, or long enough for them all.
pub fn random_visit_with_window(seed: Int, states: Size, tasks: Size) -> (List<Procedure>, Visit) {
  untimed = if seed / 2 % 2 == 0 {
    random_visit_with_level_needs(seed, states, tasks)
  } else {
    random_visit_with_clashes(seed, states, tasks)
  }

  (with_times(seed, untimed).procedures, in_random_window(seed, untimed.tasks))
}

pub fn in_random_window(seed: Int, take tasks: List<ProcedureId>) -> Visit {
  var rng = random.new(seed + 3)
  rng.shuffle(edit tasks)
  opens = rng.below(200)
  window = Window {
    opens,
    closes: opens + rng.between(1, 100 * tasks.size),
    ascent: rng.between(1, 12),
    descent: rng.between(1, 8),
  }

  var musts = List<ProcedureId>()
  for task in tasks {
    if rng.chance(0.15) { musts.push(task) }
  }

  Visit { turbine: "A1", tasks, musts, window }
}

// The break may be due at any time in the window.
pub fn with_meal(seed: Int, visit: Visit) -> Visit {
  var rng = random.new(seed + 4)
  window = visit.window else panic("there's only a break with a window")
  meal = Meal { minutes: rng.between(1, 60), due: rng.between(window.opens, window.closes) }
  Visit { ..visit, window: Window { ..window, meal } }
}

pub const items: List<Item> = [
  Item { name: "jack", kind: :tool },
  Item { name: "nøkkel", kind: :tool },
  Item { name: "torque wrench", kind: :tool },
  Item { name: "grease", kind: :consumable("kg") },
  Item { name: "gear oil", kind: :consumable("l") },
  Item { name: "rag", kind: :consumable(none) },
]

// A visit whose steps take tools and consumables, and can be told apart by their text. Its
// levels have needs unless that would make it impossible, and so leave no pack to test.
pub fn random_visit_with_items(seed: Int) -> Sample {
  var rng = random.new(seed), sample = random_visit_with_level_needs(seed, states: 3, tasks: 3)
  if model.least_effort(sample) is none { sample = random_visit(seed, states: 3, tasks: 3) }
  for edit procedure in sample.procedures {
    procedure.keeps = random_amounts(edit rng).filter(amount => amount.item.kind is :tool)
    for index in 0..procedure.steps.size {
      procedure.steps[index].text = "step {index} of {procedure.name}"
      procedure.steps[index].uses = random_amounts(edit rng)
    }
  }

  sample
}

fn random_amounts(edit rng: random.Rng) -> List<Amount> {
  var amounts = List<Amount>()
  for item in items {
    // The common items overlap and add up, and the rare ones get bags of their own.
    if not rng.chance(if item.name is "jack" | "grease" { 0.3 } else { 0.08 }) { continue }
    has_unit = item.kind is :consumable(some(_))
    portion: Quantity = if not has_unit or rng.chance(0.5) { 1 } else { 0.125 }
    amounts.push(Amount { item, quantity: portion * rng.between(1, 10) })
  }

  amounts
}
