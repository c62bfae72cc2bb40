// Grouping mustn't change what a visit costs, so these tests compare whole plans with the model's.
import random
import ./helpers { described }
import ./model
import ./planner { all_day, effort_of, expect_same_as_model, plan, plan_if_possible }
import ./samples { Sample }

test "with forty of each state, a visit climbs the same, or is just as impossible" {
  set_time_limit(120s)
  for seed in 0..100 {
    var sample = samples.random_visit_with_interlocks(seed, states: 3, tasks: 1 + seed % 2)
    least = model.least_effort(sample)
    for state in 0..3 { sample = samples.with_copies(sample, state, 39) }
    expect plan_if_possible(sample)?.climbed == least?.metres
  }
}

// Each of these makes two copies of a state differ in one of the things that `likeness` compares,
// whether it's done to a copy or to something that needs them both.
type Change =
  | move_step  // Their steps are on different levels.
  | drop_hold  // One holds less, or only one is held.
  | drop_need  // One's step needs less, or a step needs only one.
  | hold_need  // One holds what the other needs for a step, or only one is needed throughout.
  | reverse_need  // Their steps have opposite needs, or they're needed opposite ways round.
  | shorten_entering  // They have the same steps, but one is entered after fewer of them.

fn with_one_change(seed: Int, take sample: Sample) -> Sample {
  var rng = random.new(seed + 6)
  edit procedure = sample.procedures[rng.below(sample.procedures.size)]
  at = rng.below(procedure.steps.size)
  match Change.all[rng.below(Change.all.size)] {
    :move_step => procedure.steps[at].level = Level { name: "ledge", height: 70 }
    :drop_hold => _ = procedure.holds.pop()
    :drop_need => _ = procedure.steps[at].needs.pop()
    :hold_need => if procedure.steps[at].needs.pop() is some(need) { procedure.holds.push(need) }
    :reverse_need => if edit procedure.steps[at].needs.last() is some(need) {
      need.is_entered = not need.is_entered
    }
    :shorten_entering => if procedure.kind is :state(_, opposite) {
      procedure.kind = :state(1, opposite)
    }
  }

  sample
}

test "five twins cost what one state of five times the minutes does, beside one that's nearly alike" {
  set_time_limit(120s)
  for seed in 0..4000 {
    state = seed % 2
    visit = samples.random_visit_with_interlocks(seed, states: 2, tasks: 2)
    var small =
      samples.with_times(seed, with_one_change(seed, samples.with_copies(visit, state, 1)))
    large = samples.with_copies(small, state, 4)
    for edit step in small.procedures[state].steps { step.takes = 5 * step.minutes() }
    least = model.least_effort(small, is_timed: true)
    found = plan_if_possible(large, all_day).map(made => effort_of(made, is_timed: true))
    expect found?.metres == least?.metres and found?.minutes == least?.minutes
  }
}

test "one state is entered twice to save entering five twins twice" {
  small = described("""
    task A
      at Top
      step a
        needs one
      step a
        needs row
    task B
      at Top
      step b
        needs row
      step b
        needs one
    state row
      at Top
      enter on
      undo off
    state one
      at Top
      needs not row
      enter begin
      enter finish
      undo off
    """)
  sample = samples.with_copies(Sample { procedures: small.procedures, tasks: [0, 1] }, 2, 4)
  expect_same_as_model(sample)
}

test "states that can each only be undone while all are entered aren't planned as one" {
  small = described(
    "task A\n at Top\n step a\n  needs lit\nstate lit\n at Top\n enter on\n undo off\n  needs lit"
  )
  sample = samples.with_copies(Sample { procedures: small.procedures, tasks: [0] }, 1, 4)
  expect plan(sample.procedures, sample.tasks) fails :impossible("A")
}
