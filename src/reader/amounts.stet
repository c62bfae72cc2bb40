// Reads tools and consumables, and the amounts of them that are used or kept.
import ../catalog { Amount, Item, StatedQuantity }
import ../outline { Entry }
import ./names { Names }
import ./numbers { parse_quantity }

pub fn read_item(entry: Entry) -> Item {
  entry.allow_only([])
  (name, after_colon) = entry.text.cut(':')
  unit: Text? = after_colon?.trim()
  if entry.keyword == "tool" {
    if unit is not none {
      fail entry.mistake("a tool has no unit, and its name has no colon")
    }

    return Item { name: name.trim(), kind: :tool }
  }

  if unit == "" { fail entry.mistake("expected a unit after the colon") }
  Item { name: name.trim(), kind: :consumable(unit) }
}

// A step uses what it names, and its procedure's tools. If both name a tool, the larger number
// counts.
pub fn read_uses(items: Names<Item>, procedure: Entry, step: Entry) -> List<Amount> {
  var amounts = read_amounts(items, procedure, "uses", are_tools: true)
  for amount in read_amounts(items, step, "uses") {
    if edit amounts.first_where(usual => usual.item == amount.item) is some(usual) {
      usual.quantity = max(usual.quantity, amount.quantity)
    } else {
      amounts.push(amount)
    }
  }

  amounts
}

pub fn read_amounts(
  items: Names<Item>,
  entry: Entry,
  keyword: Str,
  are_tools: Bool = false,
) -> List<Amount> {
  var amounts = List<Amount>()
  for line in entry.children_with(keyword) {
    (name, measure) = line.text.cut(':')
    item = items.find(line, name.trim())
    if are_tools and item.kind is not :tool {
      fail line.mistake("'{item.name}' is a consumable, so it goes under the step that uses it up")
    }

    if amounts.any(amount => amount.item == item) {
      fail line.mistake("'{item.name}' is listed twice")
    }

    amounts.push(Amount { item, quantity: read_quantity(line, item, measure else "1") })
  }

  amounts
}

fn read_quantity(line: Entry, item: Item, measure: Str) -> StatedQuantity {
  (number, unit) = measure.trim().cut(' ')
  quantity = parse_quantity(number) else fail line.mistake(
    "expected a number from 0.001 to 1000000, such as 2 or 0.25, not '{number}'"
  )
  if unit == item.unit() and catalog.can_issue(item, quantity) { return quantity }

  rule = match item.kind {
    :tool => "is a tool, so it takes a whole number and no unit"
    :consumable(none) if unit is not none => "has no unit"
    :consumable(none) => "has no unit, so it takes a whole number"
    :consumable(some(declared)) => "takes a quantity in {declared}"
  }

  fail line.mistake("'{item.name}' {rule}")
}
