// Turns an outline into a catalog. A name may be used before the line that declares it.
import unicode
import ./catalog { Catalog, Height, Level, Metres, Need, Procedure, ProcedureId, Step, Visit }
import ./outline { Entry }

// The things of one kind that have been declared, by name.
type Names<T> { noun: Text, by_key: Map<Text, T> = Map() }

fn Names.declare<T: Copy + Owned>(edit self, entry: Entry, name: Str, take value: T) {
  key = unicode.name_key(name)
  if key.is_empty() { fail entry.mistake("a {@noun} needs a name") }
  if @by_key.has(key) {
    fail entry.mistake("there's already a {@noun} named '{name}'")
  }

  @by_key[key] = value
}

fn Names.find<T: Copy + Owned>(self, entry: Entry, name: Str) -> T {
  @by_key.get(unicode.name_key(name)) else fail entry.mistake("there's no {@noun} named '{name}'")
}

type Reader {
  levels: Names<Level> = Names { noun: "level" },
  needs: Names<Need> = Names { noun: "state" },
  tasks: Names<ProcedureId> = Names { noun: "task" },
  turbines: Names<()> = Names { noun: "visit" },
}

pub fn read_catalog(entries: [Entry]) -> Catalog {
  var reader = Reader {}, procedures = List<Entry>(), visits = List<Entry>()
  for entry in entries {
    match entry.keyword {
      "level" => {
        level = read_level(entry)
        reader.levels.declare(entry, level.name, level)
      }
      "state" => {
        reader.declare_state(entry, procedures.size)
        procedures.push(entry)
      }
      "task" => {
        reader.tasks.declare(entry, entry.text, procedures.size)
        procedures.push(entry)
      }
      "visit" => {
        reader.turbines.declare(entry, entry.text, ())
        visits.push(entry)
      }
      else => fail entry.mistake("expected level, state, task or visit, not '{entry.keyword}'")
    }
  }

  Catalog {
    procedures: procedures.map(entry => {
      if entry.keyword == "task" { reader.read_task(entry) } else { reader.read_state(entry) }
    }),
    visits: visits.map(entry => reader.read_visit(entry)),
  }
}

fn read_level(entry: Entry) -> Level {
  allow_only(entry, [])
  (name, measure) = entry.text.cut_last(':')
  height = parse_height(measure) else fail entry.mistake(
    "expected a name and a height from -1000 to 1000 m, as in 'level Nacelle: 105.5 m'"
  )
  Level { name: name.trim(), height }
}

fn parse_height(measure: Str?) -> Height? {
  number = try (try measure).strip_suffix("m")
  Height.of(try Metres.read(number.trim()))
}

fn Reader.declare_state(edit self, entry: Entry, state: ProcedureId) {
  entered = Need { state, is_entered: true }
  @declare_need(entry, entered)
  if only_child(entry, "opposite") is some(line) { @declare_need(line, entered.opposite()) }
}

fn Reader.declare_need(edit self, entry: Entry, need: Need) {
  @needs.declare(entry, entry.text, need)
  @needs.declare(entry, "not {entry.text}", need.opposite())
}

fn Reader.read_state(self, entry: Entry) -> Procedure {
  allow_only(entry, ["opposite", "at", "needs"], steps: ["enter", "undo"])
  entering = @read_steps(entry, "enter")
  opposite_name = only_child(entry, "opposite")?.text else "not {entry.text}"
  Procedure {
    name: entry.text,
    kind: :state(entering_steps: entering.size, opposite_name),
    holds: @read_needs(entry),
    steps: entering + @read_steps(entry, "undo"),
  }
}

fn Reader.read_task(self, entry: Entry) -> Procedure {
  allow_only(entry, ["at", "needs"], steps: ["step"])
  Procedure {
    name: entry.text,
    kind: :task,
    holds: @read_needs(entry),
    steps: @read_steps(entry, "step"),
  }
}

fn Reader.read_steps(self, procedure: Entry, keyword: Str) -> List<Step> {
  steps = children(procedure, keyword)
  if steps.is_empty() {
    fail procedure.mistake("'{procedure.text}' has no '{keyword}' line")
  }

  steps.map(step => @read_step(procedure, step))
}

fn Reader.read_step(self, procedure: Entry, entry: Entry) -> Step {
  allow_only(entry, ["at", "needs"])
  usual_level = @read_at(procedure)
  level = @read_at(entry) else usual_level
  Step {
    text: entry.text,
    level: level
      else fail entry.mistake("neither the step nor its {procedure.keyword} has an 'at' line"),
    needs: @read_needs(entry),
  }
}

fn Reader.read_at(self, entry: Entry) -> Level? {
  line = try only_child(entry, "at")
  @levels.find(line, line.text)
}

fn Reader.read_needs(self, entry: Entry) -> List<Need> {
  children(entry, "needs").map(line => @needs.find(line, line.text))
}

fn Reader.read_visit(self, entry: Entry) -> Visit {
  allow_only(entry, ["task"])
  if entry.children.is_empty() { fail entry.mistake("'{entry.text}' has no 'task' line") }
  var tasks = List<ProcedureId>()
  for line in entry.children {
    task = @tasks.find(line, line.text)
    if tasks.has(task) { fail line.mistake("the visit already has '{line.text}'") }
    tasks.push(task)
  }

  Visit { turbine: entry.text, tasks }
}

// Refuses any line that wouldn't be read, since it might be a need. Of the lines that are allowed,
// only steps may have more lines under them.
fn allow_only(entry: Entry, details: [Str], steps: [Str] = []) {
  for line in entry.children {
    if steps.has(line.keyword) { continue }
    if not details.has(line.keyword) {
      fail line.mistake("'{line.keyword}' doesn't belong under '{entry.keyword}'")
    }

    allow_only(line, [])
  }
}

fn children(entry: Entry, keyword: Str) -> List<Entry> {
  entry.children.filter(line => line.keyword == keyword)
}

fn only_child(entry: Entry, keyword: Str) -> Entry? {
  lines = children(entry, keyword)
  if lines.get(1) is some(second) { fail second.mistake("there's already an '{keyword}' line") }
  lines.first()
}
