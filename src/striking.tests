// These tests go through `improved`, as every plan does, so they also show that putting steps off
// afterwards leaves nothing more to strike out.
import ./helpers { described, described_with_library, lines_of, task_ids }
import ./model
import ./planner { plan }
import ./samples
import ./tidy { improved }

const indexed_work = """
  state stopped
    at Base
    enter stop
    undo start
  state indexed
    at Top
    enter index
      needs not stopped
    undo clear
  state locked
    at Top
    needs stopped
    enter lock
      needs indexed
    undo unlock
  task Pads
    at Top
    needs locked
    step pads
      needs not indexed
  task Bolts
    at Top
    needs locked
    step bolts
  """

test "states that only serve each other are struck out together" {
  sample = described(indexed_work)
  relocking = "index stop lock clear pads unlock start index stop lock clear bolts unlock start"
  expect improved(sample.procedures, lines_of(sample, relocking))
    == lines_of(sample, "index stop lock clear pads bolts unlock start")
}

test "a route that wanders is left safe, and with no steps at all that could be struck out" {
  set_time_limit(120s)
  var routes = 0
  for seed in 0..10_000 {
    sample =
      samples.random_visit_with_interlocks(seed, states: 2 + seed % 4, tasks: 1 + seed / 4 % 3)
    lines = improved(sample.procedures, model.wander(seed, sample.procedures) else continue)
    expect checklist.check(sample.procedures, sample.tasks, lines) succeeds
    expect model.fewest_lines(sample.procedures, lines) == lines.size
    routes += 1
  }

  expect routes > 1000
}

test "a search that's cut short doesn't restart the turbine just to stop it again" {
  procedures = described_with_library().procedures
  list = plan(procedures, task_ids(procedures), budget: 1000).checklist
  expect list.lines.count(line => list.step(line).text.starts_with("Stop the turbine")) == 1
}

test "no set of steps could be struck out, however short the search" {
  set_time_limit(120s)
  for seed in 0..400 {
    for sample in [
      samples.random_visit(seed, states: 3 + seed % 4, tasks: 6),
      samples.random_visit_with_interlocks(seed, states: 3 + seed % 4, tasks: 3),
    ] {
      for budget in [300, 1000, 3000, 10_000] {
        found = plan(sample.procedures, sample.tasks, budget) catch _ { continue }
        lines = found.checklist.lines
        expect model.fewest_lines(sample.procedures, lines) == lines.size
      }
    }
  }
}
