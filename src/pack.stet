// Writes a turbine's work pack as plain text.
import unicode
import ./catalog { Amount, Height, Item, Level, Metres, Need, Procedure, Quantity }
import ./checklist { Checklist, Line }
import ./packing { Bag, Packed }
import ./planner { Plan }

pub fn text(turbine: Str, plan: Plan) -> Text {
  list = plan.checklist
  verdict = if plan.is_least_climb { "the least possible" } else { "the least that was found" }
  var out = "WORK PACK: {turbine}\n"
  out.add(
    "{list.lines.size.with_noun("step", "steps")}, with {metres_text(plan.climbed)} of climbing ({verdict})\n"
  )
  for task in list.tasks { out.add("  - {list.procedures[task].name}\n") }

  out.add("\nLIFTING BAGS\n")
  bags = packing.lifting_bags(list)
  if bags.is_empty() { out.add("\nNothing to pack\n") }
  for index, bag in bags { out.add("\n{bag_text(index + 1, bag)}") }

  out + "\nCHECKLIST\n" + checklist_text(list)
}

fn bag_text(number: Int, bag: Bag) -> Text {
  title = if bag.destination is some(level) {
    "lift to {level_text(level)}"
  } else {
    "keep with the crew"
  }

  "Bag {number}: {title}\n" + unicode.format_table(bag.contents.map(bag_row), [])
}

fn bag_row(packed: Packed) -> List<Text> {
  var row: List<Text> = ["  [ ] {quantity_text(packed.item, packed.quantity)}"]
  if packed.levels.size > 1 {
    row.push("for " + packed.levels.map(level => level.name).join(", "))
  }

  row
}

fn checklist_text(list: Checklist) -> Text {
  var out = "", level: Level? = none, heading = ""
  width = "{list.lines.size}".size
  for index, line in list.lines {
    step = list.step(line)
    has_moved = level != step.level
    if has_moved {
      out.add("\n{travel_text(level?.height else catalog.boarding_height, step.level)}\n")
    }

    level = step.level

    purpose = purpose_text(list.procedures[line.procedure], line.step)
    if has_moved or purpose != heading { out.add("  {purpose}\n") }
    heading = purpose

    label = "    {"{index + 1}".pad_start(width)}. [ ] "
    out.add("{label}{step.text}\n")
    for detail in details(list, line) { out.add("{" ".repeat(label.size)}{detail}\n") }
  }

  exit = Level { name: "the boarding level", height: catalog.boarding_height }
  out + "\n{travel_text(level?.height else exit.height, exit)} and leave\n"
}

fn travel_text(from: Height, to: Level) -> Text {
  verb = if to.height > from {
    "Climb {metres_text(to.height - from)}"
  } else if to.height < from {
    "Descend {metres_text(from - to.height)}"
  } else {
    "Go"
  }

  "{verb} to {level_text(to)}"
}

fn purpose_text(procedure: Procedure, step: Size) -> Text {
  match procedure.kind {
    :task => "Task: {procedure.name}"
    :state(entering_steps, _) if step < entering_steps => "Prepare: {procedure.name}"
    :state(_, opposite_name) => "Restore: {opposite_name}"
  }
}

fn details(list: Checklist, line: Line) -> List<Text> {
  procedure = list.procedures[line.procedure]
  step = list.step(line)
  needs = Set.of(procedure.holds + step.needs).keys()
  var found = List<Text>()
  if not needs.is_empty() {
    found.push("Needs: " + needs.map(need => need_text(list.procedures, need)).join(", "))
  }

  if not step.uses.is_empty() { found.push("Uses: {amounts_text(step.uses)}") }
  if not procedure.keeps.is_empty() {
    if line.step == 0 { found.push("Ties up: {amounts_text(procedure.keeps)}") }
    if line.step == procedure.steps.size - 1 {
      found.push("Frees: {amounts_text(procedure.keeps)}")
    }
  }

  found
}

fn need_text(procedures: [Procedure], need: Need) -> Text {
  state = procedures[need.state]
  :state(_, opposite_name) = state.kind else panic("a need names a state")
  if need.is_entered { state.name } else { opposite_name }
}

fn amounts_text(amounts: [Amount]) -> Text {
  amounts.map(amount => quantity_text(amount.item, amount.quantity)).join(", ")
}

fn quantity_text(item: Item, quantity: Quantity) -> Text {
  unit = if item.kind is :consumable(some(declared)) { declared } else { "x" }
  "{quantity.text().without_trailing_zeros()} {unit} {item.name}"
}

fn level_text(level: Level) -> Text { "{level.name} ({metres_text(level.height)})" }

fn metres_text(metres: Metres) -> Text { "{metres.text().without_trailing_zeros()} m" }
