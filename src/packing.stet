// Works out what a checklist takes from the stores, and which lifting bag each thing goes in.
part proofs/packing

import ./catalog { Amount, Item, Level, Procedure, Quantity }
import ./checklist { Checklist, Line, progress }

// `levels` are where the item is needed, in the order that the crew reaches them.
pub data Packed { item: Item, quantity: Quantity, levels: List<Level> }
  where catalog.can_issue(item, quantity)

// A bag is lifted to its destination. One that has none travels with the crew.
pub data Bag { destination: Level?, contents: List<Packed> }

// Each item goes in one bag, so that a tool which is needed on two levels isn't packed twice.
pub fn lifting_bags(list: Checklist) -> List<Bag> {
  claim every item: Item {
    result.sum(bag => entries_for(bag.contents, item)) == if is_needed(list, item) { 1 } else { 0 }
  }

  claim every bag in result {
    every packed in bag.contents {
      has_right_quantity(list, packed)
        and has_right_levels(list, packed)
        and is_right_bag(list, packed.item, bag.destination)
    }
  }

  claim every bag in result { bag.contents.size > 0 }
  claim every at, bag in result {
    every earlier in 0..at { result[earlier].destination != bag.destination }
  }

  all_packed = packing_list(list)
  groups = all_packed.group_by(packed => packed.destination())
  bags = groups.map((destination, contents) => Bag { destination, contents })
  prove every packed in all_packed { is_right_bag(list, packed.item, packed.destination()) } by {
    destination_is_right(list, packed)
  }

  prove every bag in bags {
    every packed in bag.contents {
      all_packed.has(packed) and packed.destination() == bag.destination
    }
  }

  prove every item: Item {
    bags.sum(bag => entries_for(bag.contents, item)) == entries_for(all_packed, item)
  } by {
    bags_hold_what_is_sent(bags, all_packed, item)
  }

  bags.sorted_by(bag => (bag.destination is not none, bag.destination?.height else 0))
}

fn Packed.destination(self) -> Level? {
  if @levels is [only] { only } else { none }
}

fn packing_list(list: Checklist) -> List<Packed> {
  claim every item: Item {
    entries_for(result, item) == if is_needed(list, item) { 1 } else { 0 }
  }

  claim every packed in result {
    has_right_quantity(list, packed) and has_right_levels(list, packed)
  }

  needed = levels_by_item(list)
  all_packed = needed.map((item, levels) => {
    quantity = match item.kind {
      :tool => most_at_once(list, item)
      :consumable(_) => total_used(list, item)
    }

    Packed { item, quantity, levels }
  })

  prove every item: Item { needed.has(item) == is_needed(list, item) } by {
    if needed.get(item) is some(levels) { prove is_listed(needed, item, levels[0]) }
  }

  prove every item: Item { entries_for(all_packed, item) == Int(needed.has(item)) } by {
    distinct_items_count_once(all_packed, item)
  }

  all_packed
}

fn levels_by_item(list: Checklist) -> Map<Item, List<Level>> {
  claim every item: Item {
    every level: Level {
      is_listed(result, item, level) == is_needed_on(list, item, level)
    }
  }

  claim every _, levels in result { levels.size > 0 and has_no_repeats(levels) }

  var found = Map<Item, List<Level>>()
  for at, line in list.lines {
    invariant every item: Item {
      every level: Level {
        is_listed(found, item, level)
          == any past in list.lines[..at] { calls_for(list.procedures, past, item, level) }
      }
    }

    step = list.step(line)
    add_level(edit found, list.procedures[line.procedure].keeps + step.uses, step.level)
  }

  found
}

fn add_level(edit found: Map<Item, List<Level>>, amounts: [Amount], added: Level) {
  proved require every _, levels in found { levels.size > 0 and has_no_repeats(levels) }
  claim every _, levels in found { levels.size > 0 and has_no_repeats(levels) }
  claim every item: Item {
    every level: Level {
      is_listed(found, item, level)
        == (is_listed(old found, item, level)
          or (level == added and any amount in amounts { amount.item == item }))
    }
  }

  for at, amount in amounts {
    invariant every _, levels in found { levels.size > 0 and has_no_repeats(levels) }
    invariant every item: Item {
      every level: Level {
        is_listed(found, item, level)
          == (is_listed(old found, item, level)
            or (level == added and any past in amounts[..at] { past.item == item }))
      }
    }

    found.get_or_insert(amount.item, []).push_unique(added)
  }
}

fn total_used(list: Checklist, item: Item) -> Quantity {
  claim result.units == list.lines.sum(line => used_by(list.procedures, line, item))

  list.lines.sum(line => quantity_in(list.step(line).uses, item))
}

fn most_at_once(list: Checklist, tool: Item) -> Quantity {
  // The crew is never short of the tool, and at some step it needs every one that's packed.
  claim every at in 0..list.lines.size { needed_at(list, at, tool) <= result.units }
  claim result == 0 or any at in 0..list.lines.size { needed_at(list, at, tool) == result.units }

  var most: Quantity = 0, in_place: Quantity = 0
  for at, line in list.lines {
    invariant in_place.units == left_in_place(list.procedures, list.lines[..at], tool)

    proof checklist.line_advances_its_procedure(list, at)
    proof only_its_own_tools_move(
      list.procedures,
      list.lines[..at],
      line,
      tool,
      list.procedures.size,
    )
    procedure = list.procedures[line.procedure]
    kept = quantity_in(procedure.keeps, tool)
    if line.step == 0 { in_place += kept }
    most = max(most, in_place + quantity_in(list.step(line).uses, tool))
    if line.step == procedure.steps.size - 1 { in_place -= kept }
  }

  most
}

fn quantity_in(amounts: [Amount], item: Item) -> Quantity {
  claim result.units == units_in(amounts, item)

  amounts.sum(amount => if amount.item == item { amount.quantity } else { Quantity(0) })
}

// Whether the line is done on that level, and uses the item or belongs to something that keeps it.
spec fn calls_for(procedures: [Procedure], line: Line, item: Item, level: Level) -> Bool {
  procedure = procedures.get(line.procedure) else return false
  step = procedure.steps.get(line.step) else return false
  step.level == level and any amount in procedure.keeps + step.uses { amount.item == item }
}

spec fn is_needed_on(list: Checklist, item: Item, level: Level) -> Bool {
  any line in list.lines { calls_for(list.procedures, line, item, level) }
}

spec fn is_needed(list: Checklist, item: Item) -> Bool {
  any level: Level { is_needed_on(list, item, level) }
}

spec fn entries_for(contents: [Packed], item: Item) -> Int {
  contents.sum(packed => Int(packed.item == item))
}

spec fn has_right_quantity(list: Checklist, packed: Packed) -> Bool {
  units = packed.quantity.units
  match packed.item.kind {
    :consumable(_) => units == list.lines.sum(line => used_by(list.procedures, line, packed.item))
    :tool => (every at in 0..list.lines.size { needed_at(list, at, packed.item) <= units })
      and (units == 0 or any at in 0..list.lines.size { needed_at(list, at, packed.item) == units })
  }
}

spec fn has_right_levels(list: Checklist, packed: Packed) -> Bool {
  packed.levels.size > 0 and has_no_repeats(packed.levels) and every level: Level {
    packed.levels.has(level) == is_needed_on(list, packed.item, level)
  }
}

// Nothing is lifted to one level and wanted on another, or carried when it could be lifted.
spec fn is_right_bag(list: Checklist, item: Item, destination: Level?) -> Bool {
  match destination {
    some(only) => every level: Level { is_needed_on(list, item, level) == (level == only) }
    none => any one: Level {
      any other: Level {
        one != other and is_needed_on(list, item, one) and is_needed_on(list, item, other)
      }
    }
  }
}

spec fn is_listed(found: Map<Item, List<Level>>, item: Item, level: Level) -> Bool {
  found.get(item) is some(levels) and levels.has(level)
}

spec fn has_no_repeats(levels: [Level]) -> Bool {
  every at, level in levels {
    every earlier in 0..at { levels[earlier] != level }
  }
}

spec fn units_in(amounts: [Amount], item: Item) -> Int {
  amounts.sum(amount => if amount.item == item { amount.quantity.units } else { 0 })
}

spec fn used_by(procedures: [Procedure], line: Line, item: Item) -> Int {
  procedure = procedures.get(line.procedure) else return 0
  step = procedure.steps.get(line.step) else return 0
  units_in(step.uses, item)
}

// What's kept by all the procedures that are under way after these lines.
spec fn left_in_place(procedures: [Procedure], before: [Line], tool: Item) -> Int {
  range_list(0, procedures.size).sum(id => kept_by(procedures, before, id, tool))
}

spec fn kept_by(procedures: [Procedure], before: [Line], id: Int, tool: Item) -> Int {
  procedure = procedures.get(id) else return 0
  if progress(procedures, before, id) == 0 { 0 } else { units_in(procedure.keeps, tool) }
}

spec fn needed_at(list: Checklist, at: Int, tool: Item) -> Int {
  line = list.lines.get(at) else return 0
  procedure = list.procedures.get(line.procedure) else return 0
  being_placed = if line.step == 0 { units_in(procedure.keeps, tool) } else { 0 }
  left_in_place(list.procedures, list.lines[..at], tool)
    + being_placed
    + used_by(list.procedures, line, tool)
}
