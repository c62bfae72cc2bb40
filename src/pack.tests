// These tests read a pack back as a crew would. They format nothing with pack.stet's own helpers,
// since a slip in one would then be on both sides.
import ./model
import ./planner

fn split_at(whole: Str, mark: Str) -> (Text, Text) {
  (head, some(tail)) = whole.cut_text(mark) else panic("'{whole}' has no '{mark}'")
  (head, tail)
}

fn between(whole: Str, opening: Str, closing: Str) -> Text {
  split_at(split_at(whole, opening).1, closing).0
}

// Reads "2 x jack" or "0.25 kg grease".
fn read_amount(printed: Str) -> Amount {
  (number, rest) = split_at(printed, " ")
  (unit, name) = split_at(rest, " ")
  item = model.items.first_where(known => known.name == name) else panic("no item is '{name}'")
  expect unit == if item.kind is :consumable(some(declared)) { declared } else { "x" }
  Amount { item, quantity: Quantity.read(number) else panic("'{number}' isn't a quantity") }
}

fn read_metres(number: Str) -> Metres { Metres.read(number) else panic("'{number}' isn't metres") }

// Reads "Nacelle (96 m)".
fn read_level(printed: Str) -> Level {
  Level { name: split_at(printed, " (").0, height: read_metres(between(printed, " (", " m)")) }
}

data BagRow { destination: Level?, amount: Amount, wanted_at: Text? }

fn read_bags(printed: Str) -> List<BagRow> {
  section = between(printed, "\nLIFTING BAGS\n\n", "\n\nCHECKLIST\n")
  var rows = List<BagRow>()
  if section == "Nothing to pack" { return rows }
  for index, bag in section.split_text("\n\n").list() {
    (heading, contents) = split_at(bag, "\n")
    title = split_at(heading, "Bag {index + 1}: ").1
    destination: Level? = if title == "keep with the crew" {
      none
    } else {
      read_level(split_at(title, "lift to ").1)
    }

    expect not rows.any(row => row.destination == destination)
    for line in contents.lines() {
      entry = split_at(line, "  [ ] ").1
      (amount, wanted_at) = entry.cut_text("  for ")
      rows.push(BagRow { destination, amount: read_amount(amount.trim()), wanted_at })
    }
  }

  rows
}

fn expected_row(list: Checklist, item: Item) -> BagRow? {
  var levels = List<Level>()
  for line in list.lines {
    procedure = list.procedures[line.procedure]
    step = procedure.steps[line.step]
    if (procedure.keeps + step.uses).any(amount => amount.item == item) {
      levels.push_unique(step.level)
    }
  }

  if levels.is_empty() { return none }
  amount = Amount { item, quantity: model.fetched(list, item) }
  if levels is [only] { return BagRow { destination: only, amount, wanted_at: none } }
  BagRow { destination: none, amount, wanted_at: levels.map(level => level.name).join(", ") }
}

test "the printed bags have each item once, where it's needed, and as much as is needed" (
  seed: u32,
) {
  sample = model.random_visit_with_items(seed)
  plan = planner.plan(sample.procedures, sample.tasks) catch :impossible(_) { return }
  rows = read_bags(text("A1", plan))
  expected = model.items.filter_map(item => expected_row(plan.checklist, item))
  expect rows.sorted_by(row => row.amount.item.name)
    == expected.sorted_by(row => row.amount.item.name)
  expect rows.map(row => row.destination?.height else -1000).is_sorted()
}
