// Writes a turbine's work pack as plain text.
import unicode
import ./catalog { Amount, Height, Item, Level, Metres, Need, Procedure, Quantity }
import ./checklist { Checklist, Line }
import ./fitting { Deferred }
import ./packing { Bag, Packed }
import ./planner { Plan }
import ./timing { Timetable }
import ./verdicts

pub fn text(turbine: Str, plan: Plan, deferred: [Deferred] = []) -> Text {
  claim result.starts_with("WORK PACK: {turbine}\n")
  claim result.contains(", with {climb_text(plan)}\n")
  claim if plan.times is some(times) { result.contains(hours_text(times)) }
  claim result.contains(deferred_text(plan.checklist.procedures, deferred))
  claim result.contains(bags_text(packing.lifting_bags(plan.checklist)))
  claim result.ends_with(checklist_text(plan.checklist, plan.times))

  list = plan.checklist
  size = list.lines.size.with_noun("step", "steps")
  tasks = list.tasks.map(task => "  - {list.procedures[task].name}\n").join("")
  hours = if plan.times is some(times) { hours_text(times) } else { "" }
  heading = "WORK PACK: {turbine}\n{size}, with {climb_text(plan)}\n{hours}{tasks}"
  bags = bags_text(packing.lifting_bags(list))
  left_out = deferred_text(list.procedures, deferred)
  front = "{heading}{left_out}\nLIFTING BAGS\n{bags}"
  proof contains_its_ending(front, bags)
  "{front}\nCHECKLIST\n{checklist_text(list, plan.times)}"
}

proof fn contains_its_ending(whole: Str, ending: Str) {
  require whole.ends_with(ending)
  claim whole.contains(ending)
}

fn climb_text(plan: Plan) -> Text {
  claim result.starts_with(metres_text(plan.climbed))
  claim if plan.certainty is :unsure { result.ends_with("(the least that was found)") }

  "{metres_text(plan.climbed)} of climbing ({verdicts.climb_verdict(plan.certainty)})"
}

fn hours_text(times: Timetable) -> Text {
  hours = "Board at {clock_text(times.window.opens)}, leave at {clock_text(times.leaves)}"
  "{hours}, with {-times.minutes_over()} min to spare\n"
}

fn deferred_text(procedures: [Procedure], deferred: [Deferred]) -> Text {
  claim every late in deferred {
    doubt = if late.lateness.certainty is :best_order { "" } else { ", by the best order found" }
    result.contains("  - {procedures[late.task].name} ({late.lateness.minutes} min over{doubt})\n")
  }

  if deferred.is_empty() { return "" }
  var out = "\nDEFERRED\n"
  for late in deferred {
    out.add("  - {procedures[late.task].name} ({verdicts.lateness_text(late.lateness)})\n")
  }

  out
}

fn bags_text(bags: [Bag]) -> Text {
  claim every index, bag in bags { result.contains(bag_text(index + 1, bag)) }

  if bags.is_empty() { return "\nNothing to pack\n" }
  var out = ""
  for index, bag in bags {
    invariant every past in 0..index { out.contains(bag_text(past + 1, bags[past])) }

    out.add("\n{bag_text(index + 1, bag)}")
  }

  out
}

fn bag_text(number: Int, bag: Bag) -> Text {
  claim match bag.destination {
    some(level) => result.starts_with("Bag {number}: lift to {level_text(level)}\n")
    none => result.starts_with("Bag {number}: keep with the crew\n")
  }

  claim every packed in bag.contents {
    result.contains("  [ ] {quantity_text(packed.item, packed.quantity)}")
  }

  title = if bag.destination is some(level) {
    "lift to {level_text(level)}"
  } else {
    "keep with the crew"
  }

  amounts = bag.contents.map(packed => quantity_text(packed.item, packed.quantity))
  widest = amounts.map(amount => unicode.display_width(amount)).max() else 0
  var out = "Bag {number}: {title}\n"
  for index, amount in amounts {
    padding = " ".repeat(widest - unicode.display_width(amount))
    levels = bag.contents[index].levels.map(level => level.name)
    wanted_at = if levels.size > 1 { "{padding}  for {levels.join(", ")}" } else { "" }
    out.add("  [ ] {amount}{wanted_at}\n")
  }

  out
}

fn checklist_text(list: Checklist, times: Timetable?) -> Text {
  // The lines' entries follow each other in order, with none left out and nothing between them.
  claim result.bytes
    == range_list(0, list.lines.size).flat_map(at => entry_text(list, times, at).bytes)
      + leaving_text(list, times).bytes

  var out = ""
  for at in 0..list.lines.size {
    invariant out.bytes == range_list(0, at).flat_map(past => entry_text(list, times, past).bytes)

    out.add(entry_text(list, times, at))
  }

  out + leaving_text(list, times)
}

// A numbered step, with any break, travel and heading that come before it, and its details.
fn entry_text(list: Checklist, times: Timetable?, at: Size) -> Text {
  require at < list.lines.size

  spec words = list.procedures[list.lines[at].procedure].steps[list.lines[at].step].text
  claim result.contains("    {at + 1}. [ ] {words}\n")
  claim result.starts_with(break_text(times, at))

  line = list.lines[at]
  step = list.step(line)
  previous = list.lines.get(at - 1)
  level = previous.map(earlier => list.step(earlier).level)
  var out = break_text(times, at)
  if level != step.level {
    out.add("\n{travel_text(level?.height else catalog.boarding_height, step.level)}\n")
  }

  is_new_paragraph = not out.is_empty()
  purpose = purpose_text(list, line)
  if is_new_paragraph or purpose != previous.map(earlier => purpose_text(list, earlier)) {
    out.add("  {purpose}\n")
  }

  padding = " ".repeat("{list.lines.size}".size - "{at + 1}".size)
  label = "{padding}    {at + 1}. [ ] "
  start = times.map(timetable => timetable.starts[at])
  indented = details(list, line, start).map(detail => "{" ".repeat(label.size)}{detail}\n")
  "{out}{label}{step.text}\n{indented.join("")}"
}

fn leaving_text(list: Checklist, times: Timetable?) -> Text {
  claim result.starts_with(break_text(times, list.lines.size))

  exit = Level { name: "the boarding level", height: catalog.boarding_height }
  height = list.lines.last().map(line => list.step(line).level.height) else exit.height
  "{break_text(times, list.lines.size)}\n{travel_text(height, exit)} and leave\n"
}

fn break_text(times: Timetable?, lines_before: Size) -> Text {
  claim result.is_empty() == (times?.meal_break?.lines_before != lines_before)

  taken = times?.meal_break else return ""
  if taken.lines_before != lines_before { return "" }
  "\nBreak at {clock_text(taken.start)}, for {taken.minutes} min\n"
}

fn travel_text(from: Height, to: Level) -> Text {
  verb = if to.height > from {
    "Climb {metres_text(to.height - from)}"
  } else if to.height < from {
    "Descend {metres_text(from - to.height)}"
  } else {
    "Go"
  }

  "{verb} to {level_text(to)}"
}

fn purpose_text(list: Checklist, line: Line) -> Text {
  procedure = list.procedures[line.procedure]
  match procedure.kind {
    :task => "Task: {procedure.name}"
    :state(entering_steps, _) if line.step < entering_steps => "Prepare: {procedure.name}"
    :state(_, opposite_name) => "Restore: {opposite_name}"
  }
}

fn details(list: Checklist, line: Line, start: Int?) -> List<Text> {
  procedure = list.procedures[line.procedure]
  step = list.step(line)
  needs = Set.of(procedure.holds + step.all_needs()).keys()
  var found = List<Text>()
  if start is some(time) {
    found.push("Start: {clock_text(time)}, for {step.minutes()} min")
  }

  if not needs.is_empty() {
    found.push("Needs: " + needs.map(need => need_text(list.procedures, need)).join(", "))
  }

  if not step.uses.is_empty() { found.push("Uses: {amounts_text(step.uses)}") }
  if not procedure.keeps.is_empty() {
    if line.step == 0 { found.push("Ties up: {amounts_text(procedure.keeps)}") }
    if line.step == procedure.steps.size - 1 {
      found.push("Frees: {amounts_text(procedure.keeps)}")
    }
  }

  found
}

fn need_text(procedures: [Procedure], need: Need) -> Text {
  state = procedures[need.state]
  :state(_, opposite_name) = state.kind else panic("a need names a state")
  if need.is_entered { state.name } else { opposite_name }
}

fn amounts_text(amounts: [Amount]) -> Text {
  amounts.map(amount => quantity_text(amount.item, amount.quantity)).join(", ")
}

fn quantity_text(item: Item, quantity: Quantity) -> Text {
  unit = item.unit() else "x"
  "{quantity.text().without_trailing_zeros()} {unit} {item.name}"
}

fn level_text(level: Level) -> Text { "{level.name} ({metres_text(level.height)})" }

fn metres_text(metres: Metres) -> Text { "{metres.text().without_trailing_zeros()} m" }

fn clock_text(minutes: Int) -> Text { "{(minutes / 60).zero_pad(2)}:{(minutes % 60).zero_pad(2)}" }
