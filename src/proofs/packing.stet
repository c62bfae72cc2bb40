part of packing

// Among the first `count` procedures, a line changes only what its own procedure keeps.
proof fn only_its_own_tools_move(
  procedures: [Procedure],
  before: [Line],
  line: Line,
  tool: Item,
  count: Int,
) {
  require count >= 0

  spec after = before + [line]
  spec change = kept_by(procedures, after, line.procedure, tool)
    - kept_by(procedures, before, line.procedure, tool)
  claim range_list(0, count).sum(id => kept_by(procedures, after, id, tool))
    == range_list(0, count).sum(id => kept_by(procedures, before, id, tool))
      + if line.procedure < count { change } else { 0 }

  if count > 0 {
    only_its_own_tools_move(procedures, before, line, tool, count - 1)
  }
}

proof fn destination_is_right(list: Checklist, packed: Packed) {
  require has_right_levels(list, packed)
  claim is_right_bag(list, packed.item, packed.destination())

  if packed.levels.size > 1 { prove packed.levels[0] != packed.levels[1] }
}

proof fn distinct_items_count_once(contents: [Packed], item: Item) {
  require every at, packed in contents {
    every earlier in 0..at { contents[earlier].item != packed.item }
  }

  claim entries_for(contents, item) == Int(any packed in contents { packed.item == item })

  if contents.size > 0 {
    distinct_items_count_once(contents[..contents.size - 1], item)
  }
}
