import ./helpers { described, lines_of }
import ./model
import ./planner
import ./samples

const lockouts = """
  tool padlock
  tool wrench
  consumable oil: l
  state pump off
    at Base
    keeps padlock
    enter stop-pump
    undo start-pump
  state fan off
    at Base
    keeps padlock
    enter stop-fan
    undo start-fan
  task Gear
    at Top
    uses wrench: 2
    step drain
    step fill
      uses oil: 0.1 l
  task Bolts
    uses wrench: 3
    step wet
      at Top
      uses oil: 0.2 l
    step tighten
      at Yaw
  state primed
    at Top
    keeps wrench
    enter prime
      uses oil: 1 l
    undo vent
  visit A1
    task Gear
    task Bolts
  """

fn bags_for(words: Str) -> Text {
  sample = described(lockouts)
  list = checklist.check(sample.procedures, sample.visits[0].tasks, lines_of(sample, words))
  lifting_bags(list)
    .map(bag => {
      contents = bag.contents.map(
        packed => "{packed.item.name} {packed.quantity.text().without_trailing_zeros()}"
      )
      "{bag.destination?.name else "crew"}: {contents.join(", ")}"
    })
    .join("; ")
}

test "consumables add up exactly, and a tool that's used on two levels travels with the crew" {
  expect bags_for(each("drain fill wet tighten", "drain wet fill tighten"))
    == "crew: wrench 3; Top: oil 0.3"
}

test "padlocks add up only while their states overlap" {
  work = "drain fill wet tighten"
  expect bags_for("stop-pump stop-fan {work} start-pump start-fan").contains("Base: padlock 2;")
  expect bags_for("stop-pump start-pump {work} stop-fan start-fan").contains("Base: padlock 1;")
}

test "a tool that's kept in place can't be used, and a state uses consumables at each entry" {
  expect bags_for("prime drain fill vent prime wet tighten vent") == "crew: wrench 4; Top: oil 2.3"
  expect bags_for("prime drain fill vent wet tighten") == "crew: wrench 3; Top: oil 1.3"
}

test "the bags hold just what a crew would have had to fetch" (seed: u32) {
  sample = samples.random_visit_with_items(seed)
  plan = planner.plan(sample.procedures, sample.tasks) catch :impossible(_) { return }
  contents = lifting_bags(plan.checklist).flat_map(bag => bag.contents)
  for item in samples.items {
    entries = contents.filter(packed => packed.item == item)
    expect entries.size <= 1
    expect entries.sum(packed => packed.quantity) == model.fetched(plan.checklist, item)
  }
}
