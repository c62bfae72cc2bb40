import ../helpers { described, mistake_in }

const stores = "tool jack\ntool lamp\nconsumable grease: kg\nconsumable rag"

fn listed(amounts: [Amount]) -> Text {
  amounts.map(amount => "{amount.item.name} {amount.quantity}").join(", ")
}

test "every step uses its task's tools, and may use more" {
  task = described("""
    task t
      at Top
      keeps jack
      uses jack: 2
      uses lamp: 2
      step a
      step b
        uses jack: 3
        uses lamp
        uses grease: 0.25 kg
        uses rag: 4
    {stores}
    """).procedures[0]
  expect listed(task.keeps) == "jack 1.000"
  expect listed(task.steps[0].uses) == "jack 2.000, lamp 2.000"
  expect listed(task.steps[1].uses) == "jack 3.000, lamp 2.000, grease 0.250, rag 4.000"
}

test "a state's tools are in hand both to enter it and to undo it" {
  state = described("state a\n at Top\n uses jack: 2\n enter e\n undo u\n{stores}").procedures[0]
  expect state.steps.map(step => listed(step.uses)) == ["jack 2.000", "jack 2.000"]
}

fn mistake_in_step(lines: Str) -> Text { mistake_in("task t\n at Top\n step s\n{lines}\n{stores}") }

test "a quantity is positive, exact and in range" {
  number = each("0", "-1", "0,5", "1,000", "0.0005", "1000001", "99999999999999999999")
  expect mistake_in_step("  uses grease: {number} kg").starts_with("f:4: expected a number")
}

test "the ends of the ranges are accepted" {
  expect mistake_in_step("  uses grease: 0.001 kg\n  uses rag: 1000000") == "none"
  expect mistake_in("level Low: -1000 m\nlevel High: 1000 m") == "none"
}

test "units have to match, so that sums mean something" {
  expect mistake_in_step(each("  uses grease", "  uses grease: 1", "  uses grease: 400 g"))
    == "f:4: 'grease' takes a quantity in kg"
  expect mistake_in_step("  uses rag: 1 box") == "f:4: 'rag' has no unit"
  expect mistake_in_step(each("  uses jack: 1.5", "  uses jack: 1 pair"))
    == "f:4: 'jack' is a tool, so it takes a whole number and no unit"
  expect mistake_in("tool jack: t") == "f:1: a tool has no unit, and its name has no colon"
  expect mistake_in("consumable oil:") == "f:1: expected a unit after the colon"
}

test "only an item that has a unit may be a fraction, wherever it's named" {
  (line, unit) = each(
    ("task t\n at Top\n step s\n  uses rag", ""),
    ("task t\n at Top\n step s\n  uses jack", ""),
    ("task t\n at Top\n step s\n  uses grease", " kg"),
    ("task t\n at Top\n step s\n uses jack", ""),
    ("task t\n at Top\n step s\n keeps jack", ""),
    ("state a\n at Top\n undo u\n enter e\n  uses rag", ""),
    ("state a\n at Top\n enter e\n undo u\n  uses rag", ""),
  )
  for whole in ["2", "2.0", "+2", "1.000", "1e3", "1.5e1"] {
    expect mistake_in("{line}: {whole}{unit}\n{stores}") == "none"
  }

  for fraction in ["0.5", "0.001", "1.001", "999999.999", "5e-1"] {
    mistake = mistake_in("{line}: {fraction}{unit}\n{stores}")
    if unit.is_empty() {
      expect mistake.starts_with("f:{line.lines().size}: ") and mistake.contains("a whole number")
    } else {
      expect mistake == "none"
    }
  }
}

test "an amount that could be counted in two ways is refused" {
  expect mistake_in_step("  uses rag\n  uses rag") == "f:5: 'rag' is listed twice"
  expect mistake_in_step(each(" uses rag", " keeps rag"))
    == "f:4: 'rag' is a consumable, so it goes under the step that uses it up"
}
