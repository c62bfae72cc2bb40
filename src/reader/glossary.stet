// All that the files declare, for other lines to refer to.
import ../catalog { Item, Level, Need, ProcedureId }
import ../outline { Entry }
import ./hours { UsualPaces }
import ./names { Names }

pub data Glossary {
  levels: List<Level> = [],
  level_ids: Names<Size> = Names("level"),  // Positions in `levels`.
  items: Names<Item> = Names("tool or consumable"),
  needs: Names<Need> = Names("state"),
  tasks: Names<ProcedureId> = Names("task"),
  turbines: Names<()> = Names("visit"),
  paces: UsualPaces = UsualPaces(),
}

pub fn Glossary.declare_state(edit self, entry: Entry, state: ProcedureId) {
  entered = Need { state, is_entered: true }
  @declare_need(entry, entered)
  if entry.only_child("opposite") is some(line) { @declare_need(line, entered.opposite()) }
}

// `opposite not locked` under `state locked` only repeats what that name already means.
fn Glossary.declare_need(edit self, entry: Entry, need: Need) {
  @needs.declare_or_repeat(entry, entry.text, need)
  @needs.declare_or_repeat(entry, "not {entry.text}", need.opposite())
}

pub fn Glossary.read_needs(self, entry: Entry) -> List<Need> {
  entry.children_with("needs").map(line => @needs.find(line, line.text))
}

pub fn Glossary.read_at(self, entry: Entry) -> Level? {
  line = try entry.only_child("at")
  @levels[@level_ids.find(line, line.text)]
}
