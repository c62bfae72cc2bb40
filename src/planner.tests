import ./helpers { described, described_with_library, task_ids }
import ./model { Effort }
import ./pack
import ./samples { Sample }

const states = """
  state stopped
    at Base
    enter stop
    undo start
  state braked
    at Top
    enter brake
    undo release
  state locked
    at Top
    needs stopped
    enter lock
      needs braked
    undo unlock
  """

// Plans a visit for all of these tasks, and returns its steps and its climb.
fn planned(tasks: Str) -> Text {
  procedures = described("{tasks}\n{states}").procedures
  found = plan(procedures, task_ids(procedures))
  words = found.checklist.lines.map(line => found.checklist.step(line).text)
  "{words.join(" ")}, {found.climbed.to_int(:down)} m"
}

test "tasks share their preparation and their climb" {
  expect planned("""
    task A
      at Top
      needs stopped
      step a1
        at Base
      step a2
    task B
      at Top
      needs stopped
      step b1
        at Yaw
      step b2
      step b3
        at Base
    """)
    == "stop a1 b1 a2 b2 b3 start, 100 m"
}

test "rivals don't interleave, even though that would save a climb" {
  expect planned("""
    task A
      at Top
      step a1
        at Base
        needs not stopped
      step a2
    task B
      at Top
      step b1
        at Base
        needs stopped
      step b2
    """)
    .ends_with(", 200 m")
}

test "a state that's only needed to enter another can be undone again" {
  expect planned("task A\n at Top\n needs locked\n needs not braked\n step pads")
    == "stop brake lock release pads unlock start, 100 m"
}

test "a task whose needs contradict each other is named" {
  expect planned(
    "task A\n at Top\n step a\ntask B\n at Top\n needs locked\n step b\n  needs not stopped"
  ) fails :impossible("B")
}

pub const all_day = Window { opens: 0, closes: 1439, ascent: 10, descent: 6 }

pub fn plan_if_possible(sample: Sample, window: Window? = none) -> Plan? {
  found = plan(sample.procedures, sample.tasks, window: window) catch :impossible(_) { return none }
  found
}

pub fn effort_of(found: Plan, is_timed: Bool) -> Effort {
  list = found.checklist
  Effort {
    metres: found.climbed,
    minutes: if is_timed { list.lines.sum(line => list.step(line).minutes()) } else { 0 },
    changes: list.lines.count(line => not list.tasks.has(line.procedure)),
  }
}

pub fn expect_same_as_model(sample: Sample, window: Window? = none) {
  is_timed = window is not none
  least = model.least_effort(sample, is_timed)
  match plan_if_possible(sample, window) {
    some(found) => expect least == effort_of(found, is_timed) and found.certainty is :best_order
    none => expect least is none
  }
}

test "climbs and prepares as little as trying every order does" (seed: u32) {
  expect_same_as_model(samples.random_visit(seed, states: 1 + seed % 4, tasks: 1 + seed / 4 % 4))
}

// A wrong shortcut may show in only one visit of a thousand.
test "the search's shortcuts lose nothing, on thousands of visits" {
  set_time_limit(120s)
  for seed in 0..3000 {
    expect_same_as_model(samples.random_visit(seed, states: 2 + seed % 3, tasks: 3))
  }
}

// Only about one in fifteen of these visits is possible and costs more for its levels' needs.
test "visits whose levels have needs climb and prepare as little as trying every order does" {
  set_time_limit(120s)
  for seed in 0..8000 {
    expect_same_as_model(
      samples.random_visit_with_level_needs(seed, states: 2 + seed % 3, tasks: 3)
    )
  }
}

fn outcome(sample: Sample, budget: Int) -> Text {
  pack.text("A1", plan(sample.procedures, sample.tasks, budget)) catch reason { "{reason}" }
}

test "a level's needs give the same pack as writing them under each step, however short the search" {
  set_time_limit(120s)
  for seed in 0..2000 {
    sample = samples.random_visit_with_level_needs(seed, states: 3 + seed % 4, tasks: 4)
    var written_out = copy sample
    for edit procedure in written_out.procedures {
      for edit step in procedure.steps {
        step.needs += step.level.needs
        step.level.needs = []
      }
    }

    for budget in [1000, 100_000] {
      expect outcome(sample, budget) == outcome(written_out, budget)
    }
  }
}

// The library has more states, and longer chains of them, than the random visits do.
test "any two of the library's tasks climb and prepare as little as trying every order does" {
  set_time_limit(120s)
  procedures = described_with_library().procedures
  tasks = task_ids(procedures)
  for at, one in tasks {
    for other in tasks[..at] {
      sample = Sample { procedures, tasks: [one, other] }
      expect_same_as_model(sample)
      expect_same_as_model(sample, all_day)
    }
  }
}

test "a state may say that undoing it needs it to be in force" {
  expect planned(
    "task A\n at Top\n step a\n  needs lit\nstate lit\n at Top\n enter on\n undo off\n  needs lit"
  ) == "on a off, 100 m"
}

test "a search that's cut short is still safe, and only calls its climb the least if it is" {
  set_time_limit(120s)
  var longer_climbs = 0
  for seed in 0..600 {
    sample = samples.random_visit(seed, states: 3, tasks: 4)
    least_climb = model.least_effort(sample)?.metres else continue
    for budget in [300, 1000, 3000] {
      found = plan(sample.procedures, sample.tasks, budget) catch :too_tangled(_) { continue }
      if found.climbed == least_climb { continue }
      expect found.climbed > least_climb and found.certainty is :unsure
      longer_climbs += 1
    }
  }

  expect longer_climbs > 0
}

fn expect_merging_adds_no_climb(sample: Sample, budget: Int) {
  merged = plan(sample.procedures, sample.tasks, budget) catch _ { return }
  for visit_size in [1, sample.tasks.size / 2] {
    var apart: Metres = 0
    for tasks in sample.tasks.chunks(visit_size) {
      apart += plan(sample.procedures, tasks, budget).climbed
    }

    expect merged.climbed <= apart
  }
}

test "the first route that a short search finds isn't kept if two visits would climb less" {
  expect_merging_adds_no_climb(samples.random_visit(589, states: 4, tasks: 6), budget: 3000)
}

test "a visit never climbs more than its halves, or its tasks, would as visits of their own" {
  set_time_limit(120s)
  for seed in 0..400 {
    sample = samples.random_visit(seed, states: 3 + seed % 4, tasks: 4 + seed % 3 * 2)
    for budget in [1000, 3000, 10_000] { expect_merging_adds_no_climb(sample, budget) }
  }
}

test "giving up on a task isn't reported as its being impossible" {
  procedures = described("task A\n at Top\n needs locked\n step a\n{states}").procedures
  expect plan(procedures, [0], budget: 10) fails :too_tangled("A")
}

test "a possible task is planned with forty of one state, each on a level of its own" {
  set_time_limit(120s)
  for seed in 0..100 {
    small = samples.random_visit_with_interlocks(seed, states: 3, tasks: 1)
    if model.least_effort(small) is none { continue }
    var sample = samples.with_copies(small, seed % 3, 39)
    for id in 0..sample.procedures.size {
      for edit step in sample.procedures[id].steps { step.level.name += " for {id}" }
    }

    // In one visit all forty have to be half entered before the task's own state is touched.
    // The search tries their subsets, and may give up.
    _ = plan(sample.procedures, sample.tasks, usual_budget / 50) catch reason {
      expect seed == 36 and reason is :too_tangled(_)
    }
  }
}

test "twenty isolations are all made before the one climb" {
  tasks = List.filled_by(20, number => """
    task T{number}
      step repair
        at Top
        needs off {number}
      step try
        at Base
        needs not off {number}
    """)
  isolations = List.filled_by(20, number => "state off {number}\n at Base\n enter off\n undo on")
  expect planned((tasks + isolations).join("\n")).ends_with(", 100 m")
}

fn is_quicker_in_a_window(sample: Sample) -> Bool {
  timed = plan_if_possible(sample, all_day) else return false
  untimed = plan(sample.procedures, sample.tasks)
  effort_of(timed, is_timed: true).minutes < effort_of(untimed, is_timed: true).minutes
}

test "with a window, metres win, then minutes and then steps, as when every order is tried" {
  set_time_limit(120s)
  var quicker_orders = 0
  for seed in 0..3000 {
    for sample in [
      samples.random_visit_with_level_needs(seed, states: 2 + seed % 3, tasks: 3),
      samples.random_visit_with_clashes(seed, states: 2 + seed % 3, tasks: 3),
    ] {
      timed = samples.with_times(seed, sample)
      expect_same_as_model(timed, all_day)
      if is_quicker_in_a_window(timed) { quicker_orders += 1 }
    }
  }

  expect quicker_orders > 0
}

test "with no window, times make no difference to the pack, however short the search" {
  set_time_limit(120s)
  for seed in 0..1000 {
    sample = samples.random_visit_with_clashes(seed, states: 3 + seed % 4, tasks: 5)
    for budget in [1000, 100_000] {
      expect outcome(samples.with_times(seed, sample), budget) == outcome(sample, budget)
    }
  }
}
