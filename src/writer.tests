// Writes a catalog in the format that README.md describes, for tests to read back. Where the format
// has several ways to say a thing, it picks one at random.
import random
import ./catalog { Amount, Catalog, Item, Level, Need, Procedure, Step }

// Returns each top-level line together with the lines under it.
pub fn declarations(edit rng: random.Rng, written: Catalog) -> List<Text> {
  var found = List<Text>(), levels = List<Level>(), items = List<Item>()
  for visit in written.visits {
    tasks = visit.tasks.map(task => "\n  task {written.procedures[task].name}")
    found.push("visit {visit.turbine}" + tasks.join(""))
  }

  for procedure in written.procedures {
    found.push(procedure_text(edit rng, written.procedures, procedure))
    for step in procedure.steps {
      levels.push_unique(step.level)
      for amount in procedure.keeps + step.uses { items.push_unique(amount.item) }
    }
  }

  for level in levels {
    needs = need_lines(edit rng, written.procedures, level.needs).map(line => "\n  {line}")
    found.push("level {level.name}: {level.height} m" + needs.join(""))
  }

  found + items.map(item_text)
}

fn item_text(item: Item) -> Text {
  match item.kind {
    :tool => "tool {item.name}"
    :consumable(none) => "consumable {item.name}"
    :consumable(some(unit)) => "consumable {item.name}: {unit}"
  }
}

fn procedure_text(edit rng: random.Rng, procedures: [Procedure], procedure: Procedure) -> Text {
  usual: Level? = if rng.chance(0.7) { rng.choice(procedure.steps)?.level } else { none }
  var groups: List<List<Text>> = [
    need_lines(edit rng, procedures, procedure.holds),
    amount_lines(edit rng, "keeps", procedure.keeps),
  ]

  if usual is some(level) { groups.push(["at {level.name}"]) }
  steps = procedure.steps.map(step => step_text(edit rng, procedures, step, usual))
  match procedure.kind {
    :task => groups.push(steps.map(step => "step {step}"))
    :state(entering, _) => {
      groups.push(steps[..entering].map(step => "enter {step}"))
      groups.push(steps[entering..].map(step => "undo {step}"))
    }
  }

  keyword = if procedure.kind is :task { "task" } else { "state" }
  "{keyword} {procedure.name}" + interleaved(edit rng, groups, indent: "  ")
}

fn step_text(edit rng: random.Rng, procedures: [Procedure], step: Step, usual: Level?) -> Text {
  var groups: List<List<Text>> = [
    need_lines(edit rng, procedures, step.needs),
    amount_lines(edit rng, "uses", step.uses),
  ]

  if step.level != usual or rng.chance(0.3) { groups.push(["at {step.level.name.upper_ascii()}"]) }
  step.text + interleaved(edit rng, groups, indent: "    ")
}

fn need_lines(edit rng: random.Rng, procedures: [Procedure], needs: [Need]) -> List<Text> {
  needs.map(need => {
    name = "{if need.is_entered { "" } else { "not " }}{procedures[need.state].name}"
    "needs {if rng.chance(0.3) { name.upper_ascii() } else { name }}"
  })
}

fn amount_lines(edit rng: random.Rng, keyword: Str, amounts: [Amount]) -> List<Text> {
  amounts.map(amount => {
    line = "{keyword} {amount.item.name}"
    if amount.item.kind is :consumable(some(unit)) { return "{line}: {amount.quantity} {unit}" }
    if amount.quantity == 1 and rng.chance(0.7) { line } else { "{line}: {amount.quantity}" }
  })
}

// Mixes the groups' lines, but keeps the order within each group.
fn interleaved(edit rng: random.Rng, take groups: List<List<Text>>, indent: Str) -> Text {
  var mixed = ""
  loop {
    groups.retain(group => not group.is_empty())
    if groups.is_empty() { return mixed }
    chosen = rng.below(groups.size)
    mixed.add("\n{indent}{groups[chosen].remove(0)}")
  }
}
