// Works out what a checklist takes from the stores, and which lifting bag each thing goes in.
import ./catalog { Amount, Item, Level, Procedure, Quantity }
import ./checklist { Checklist, Line, progress }

// `levels` are where the item is needed, in the order that the crew reaches them.
pub data Packed { item: Item, quantity: Quantity, levels: List<Level> }

// A bag is lifted to its destination. One that has none travels with the crew.
pub data Bag { destination: Level?, contents: List<Packed> }

// Each item goes in one bag, so that a tool which is needed on two levels isn't packed twice.
pub fn lifting_bags(list: Checklist) -> List<Bag> {
  var bags = List<Bag>()
  for destination, contents in packing_list(list).group_by(packed => packed.destination()) {
    bags.push(Bag { destination, contents })
  }

  bags.sorted_by(bag => (bag.destination is not none, bag.destination?.height else 0))
}

fn Packed.destination(self) -> Level? {
  if @levels is [only] { only } else { none }
}

fn packing_list(list: Checklist) -> List<Packed> {
  var levels_by_item = Map<Item, List<Level>>()
  for line in list.lines {
    step = list.step(line)
    for amount in list.procedures[line.procedure].keeps + step.uses {
      levels_by_item.get_or_insert(amount.item, []).push_unique(step.level)
    }
  }

  levels_by_item.map((item, levels) => {
    quantity = match item.kind {
      :tool => most_at_once(list, item)
      :consumable(_) => total_used(list, item)
    }

    Packed { item, quantity, levels }
  })
}

fn total_used(list: Checklist, item: Item) -> Quantity {
  claim result.units == list.lines.sum(line => used_by(list.procedures, line, item))

  list.lines.sum(line => quantity_in(list.step(line).uses, item))
}

fn most_at_once(list: Checklist, tool: Item) -> Quantity {
  // The crew is never short of the tool, and at some step it needs every one that's packed.
  claim every at in 0..list.lines.size { needed_at(list, at, tool) <= result.units }
  claim result == 0 or any at in 0..list.lines.size { needed_at(list, at, tool) == result.units }

  var most: Quantity = 0, in_place: Quantity = 0
  for at, line in list.lines {
    invariant in_place.units == left_in_place(list.procedures, list.lines[..at], tool)

    proof checklist.line_advances_its_procedure(list, at)
    proof only_its_own_tools_move(
      list.procedures,
      list.lines[..at],
      line,
      tool,
      list.procedures.size,
    )
    prove list.lines[..at + 1] == list.lines[..at] + [line]
    procedure = list.procedures[line.procedure]
    kept = quantity_in(procedure.keeps, tool)
    if line.step == 0 { in_place += kept }
    most = max(most, in_place + quantity_in(list.step(line).uses, tool))
    if line.step == procedure.steps.size - 1 { in_place -= kept }
  }

  most
}

fn quantity_in(amounts: [Amount], item: Item) -> Quantity {
  claim result.units == units_in(amounts, item)

  amounts.sum(amount => if amount.item == item { amount.quantity } else { Quantity(0) })
}

spec fn units_in(amounts: [Amount], item: Item) -> Int {
  amounts.sum(amount => if amount.item == item { amount.quantity.units } else { 0 })
}

spec fn used_by(procedures: [Procedure], line: Line, item: Item) -> Int {
  procedure = procedures.get(line.procedure) else return 0
  step = procedure.steps.get(line.step) else return 0
  units_in(step.uses, item)
}

// What's kept by all the procedures that are under way after these lines.
spec fn left_in_place(procedures: [Procedure], before: [Line], tool: Item) -> Int {
  range_list(0, procedures.size).sum(id => kept_by(procedures, before, id, tool))
}

spec fn kept_by(procedures: [Procedure], before: [Line], id: Int, tool: Item) -> Int {
  procedure = procedures.get(id) else return 0
  if progress(procedures, before, id) == 0 { 0 } else { units_in(procedure.keeps, tool) }
}

spec fn needed_at(list: Checklist, at: Int, tool: Item) -> Int {
  line = list.lines.get(at) else return 0
  procedure = list.procedures.get(line.procedure) else return 0
  being_placed = if line.step == 0 { units_in(procedure.keeps, tool) } else { 0 }
  left_in_place(list.procedures, list.lines[..at], tool)
    + being_placed
    + used_by(list.procedures, line, tool)
}

// Among the first `count` procedures, a line changes only what its own procedure keeps.
proof fn only_its_own_tools_move(
  procedures: [Procedure],
  before: [Line],
  line: Line,
  tool: Item,
  count: Int,
) {
  require count >= 0

  spec after = before + [line]
  spec change = kept_by(procedures, after, line.procedure, tool)
    - kept_by(procedures, before, line.procedure, tool)
  claim range_list(0, count).sum(id => kept_by(procedures, after, id, tool))
    == range_list(0, count).sum(id => kept_by(procedures, before, id, tool))
      + if line.procedure < count { change } else { 0 }

  if count > 0 {
    only_its_own_tools_move(procedures, before, line, tool, count - 1)
  }
}
