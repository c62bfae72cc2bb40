import ./helpers { described, lines_of }

const roof_work = """
  state hatch open
    at Top
    enter clip
    enter open
    undo close
  state stopped
    at Base
    enter stop
    undo start
  task Roof
    at Top
    needs hatch open
    needs stopped
    step vane
  task Oil
    at Top
    step sample
  task Cable
    step look
      at Yaw
    step log
      at Base
  task Yaw
    at Yaw
    step teeth
  """

fn tidied(words: Str) -> Text {
  sample = described(roof_work)
  lines = postpone_openings(sample.procedures, lines_of(sample, words))
  lines.map(line => sample.procedures[line.procedure].steps[line.step].text).join(" ")
}

test "a hatch is opened just before it's needed, but nobody goes back down to prepare" {
  expect tidied("stop clip open sample vane close start")
    == "stop sample clip open vane close start"
}

test "a task that ends lower down begins on the way down, if the crew stops there anyway" {
  expect tidied("look sample teeth log") == "sample teeth look log"
  expect tidied("look sample log") == "look sample log"
}

test "restoration isn't put off" {
  expect tidied("stop clip open vane close sample start")
    == "stop clip open vane close sample start"
}
