import ./helpers { described, lines_of }
import ./model
import ./samples

const roof_work = """
  state hatch open
    at Top
    enter clip
    enter open
    undo close
  state stopped
    at Base
    enter stop
    undo start
  task Roof
    at Top
    needs hatch open
    needs stopped
    step vane
  task Oil
    at Top
    step sample
  task Cable
    step look
      at Yaw
    step log
      at Base
  task Yaw
    at Yaw
    step teeth
  """

fn tidied(words: Str) -> Text {
  sample = described(roof_work)
  lines = postpone_openings(sample.procedures, lines_of(sample, words))
  lines.map(line => sample.procedures[line.procedure].steps[line.step].text).join(" ")
}

test "a hatch is opened just before it's needed, but nobody goes back down to prepare" {
  expect tidied("stop clip open sample vane close start")
    == "stop sample clip open vane close start"
}

test "a task that ends lower down begins on the way down, if the crew stops there anyway" {
  expect tidied("look sample teeth log") == "sample teeth look log"
  expect tidied("look sample log") == "look sample log"
}

test "restoration isn't put off" {
  expect tidied("stop clip open vane close sample start")
    == "stop clip open vane close sample start"
}

const indexed_work = """
  state stopped
    at Base
    enter stop
    undo start
  state indexed
    at Top
    enter index
      needs not stopped
    undo clear
  state locked
    at Top
    needs stopped
    enter lock
      needs indexed
    undo unlock
  task Pads
    at Top
    needs locked
    step pads
      needs not indexed
  task Bolts
    at Top
    needs locked
    step bolts
  """

test "states that only serve each other are struck out together" {
  sample = described(indexed_work)
  relocking = "index stop lock clear pads unlock start index stop lock clear bolts unlock start"
  expect improved(sample.procedures, lines_of(sample, relocking))
    == lines_of(sample, "index stop lock clear pads bolts unlock start")
}

test "a route that wanders is left safe, and with no steps at all that could be struck out" {
  set_time_limit(120s)
  var routes = 0
  for seed in 0..10_000 {
    sample =
      samples.random_visit_with_interlocks(seed, states: 2 + seed % 4, tasks: 1 + seed / 4 % 3)
    lines = improved(sample.procedures, model.wander(seed, sample.procedures) else continue)
    expect checklist.check(sample.procedures, sample.tasks, lines) succeeds
    expect model.fewest_lines(sample.procedures, lines) == lines.size
    routes += 1
  }

  expect routes > 1000
}
