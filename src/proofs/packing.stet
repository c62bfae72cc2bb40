part of packing

// Among the first `count` procedures, a line changes only what its own procedure keeps.
proof fn only_its_own_tools_move(
  procedures: [Procedure],
  before: [Line],
  line: Line,
  tool: Item,
  count: Int,
) {
  require count >= 0

  spec after = before + [line]
  spec change = kept_by(procedures, after, line.procedure, tool)
    - kept_by(procedures, before, line.procedure, tool)
  claim range_list(0, count).sum(id => kept_by(procedures, after, id, tool))
    == range_list(0, count).sum(id => kept_by(procedures, before, id, tool))
      + if line.procedure < count { change } else { 0 }

  if count > 0 {
    only_its_own_tools_move(procedures, before, line, tool, count - 1)
  }
}

proof fn destination_is_right(list: Checklist, packed: Packed) {
  require has_right_levels(list, packed)
  claim is_right_bag(list, packed.item, packed.destination())

  if packed.levels.size > 1 { prove packed.levels[0] != packed.levels[1] }
}

proof fn distinct_items_count_once(contents: [Packed], item: Item) {
  require every at, packed in contents {
    every earlier in 0..at { contents[earlier].item != packed.item }
  }

  claim entries_for(contents, item) == Int(any packed in contents { packed.item == item })

  if contents.size > 0 {
    distinct_items_count_once(contents[..contents.size - 1], item)
  }
}

// Bags with different destinations hold, once each, the entries that go to any of them.
proof fn bags_hold_what_is_sent(bags: [Bag], all_packed: [Packed], item: Item) {
  require every at, bag in bags {
    every earlier in 0..at { bags[earlier].destination != bag.destination }
  }

  require every bag in bags {
    identical(bag.contents, all_packed.filter(packed => packed.destination() == bag.destination))
  }

  claim bags.sum(bag => entries_for(bag.contents, item))
    == all_packed.sum(packed => Int(packed.item == item and has_bag_for(bags, packed)))

  if bags.size > 0 {
    bags_hold_what_is_sent(bags[..bags.size - 1], all_packed, item)
  }
}

spec fn has_bag_for(bags: [Bag], packed: Packed) -> Bool {
  any bag in bags { bag.destination == packed.destination() }
}
