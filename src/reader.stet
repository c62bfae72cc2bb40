// Turns an outline into a catalog. A name may be used before the line that declares it.
import ./catalog {
  Amount, Catalog, ClockTime, Height, Item, Level, Meal, Metres, Need, Pace, Procedure, ProcedureId,
  Quantity, StatedQuantity, Step, Minutes, Visit, Window,
}
import ./outline { Entry }
import ./reader/amounts { read_amounts, read_item, read_uses }
import ./reader/hours { UsualPaces, read_window }
import ./reader/names { Names }
import ./reader/numbers { parse_clock, parse_height, parse_minutes, parse_pace, parse_quantity }

type Reader {
  levels: List<Level> = [],
  level_ids: Names<Size> = Names("level"),  // Positions in `levels`.
  items: Names<Item> = Names("tool or consumable"),
  needs: Names<Need> = Names("state"),
  tasks: Names<ProcedureId> = Names("task"),
  turbines: Names<()> = Names("visit"),
  paces: UsualPaces = UsualPaces(),
}

pub fn read_catalog(entries: [Entry]) -> Catalog {
  spec declared = entries.filter(entry => entry.keyword == "task" or entry.keyword == "state")
  claim if succeeds {
    result.procedures.size == declared.size
      and every id, entry in declared { is_read_from(result.procedures[id], entry) }
  }

  // No step is left with a level that has lost a need.
  claim if succeeds {
    every procedure in result.procedures {
      every step in procedure.steps {
        any entry in entries { entry.keyword == "level" and is_level_of(step.level, entry) }
      }
    }
  }

  spec due = entries.filter(entry => entry.keyword == "visit")
  claim if succeeds {
    result.visits.size == due.size
      and every at, entry in due { is_visit_of(result.visits[at], entry) }
  }

  // No remark is ever taken for part of a turbine's name.
  claim if succeeds {
    every visit in result.visits { has_digit_after_every_hash(visit.turbine) }
  }

  var reader = Reader {}, levels = List<Entry>(), procedures = List<Entry>(), visits = List<Entry>()
  var bare_levels = List<Level>()
  for at, entry in entries {
    invariant identical(
      procedures,
      entries[..at].filter(past => past.keyword == "task" or past.keyword == "state"),
    )
    invariant identical(visits, entries[..at].filter(past => past.keyword == "visit"))
    invariant identical(levels, entries[..at].filter(past => past.keyword == "level"))
    invariant are_named_by(bare_levels, levels)
    invariant every visit in visits { has_digit_after_every_hash(visit.text) }

    match entry.keyword {
      "level" => {
        level = read_level(entry)
        reader.level_ids.declare(entry, level.name, levels.size)
        bare_levels.push(level)
        levels.push(entry)
      }
      "tool" | "consumable" => {
        item = read_item(entry)
        reader.items.declare(entry, item.name, item)
      }
      "state" => {
        reader.declare_state(entry, procedures.size)
        procedures.push(entry)
      }
      "task" => {
        reader.tasks.declare(entry, entry.text, procedures.size)
        procedures.push(entry)
      }
      "visit" => {
        refuse_remark(entry)
        reader.turbines.declare(entry, entry.text, ())
        visits.push(entry)
      }
      "ascent" | "descent" => reader.paces.declare(entry)
      else => fail entry.mistake(
        "expected level, tool, consumable, state, task, visit, ascent or descent"
      )
    }
  }

  // A level's needs can't be read until every state has been declared.
  reader.levels = reader.with_needs(bare_levels, levels)
  found = reader.read_procedures(procedures)
  Catalog {
    procedures: found,
    visits: visits.map(entry => reader.read_visit(entry, found, procedures)),
  }
}

fn Reader.with_needs(self, levels: [Level], entries: [Entry]) -> List<Level> {
  proved require are_named_by(levels, entries)
  claim if succeeds {
    result.size == entries.size and every at, level in result { is_level_of(level, entries[at]) }
  }

  List.filled_by(levels.size, at => Level { ..levels[at], needs: @read_needs(entries[at]) })
}

// Reads a level's name and height, but not its needs.
fn read_level(entry: Entry) -> Level {
  claim if succeeds { result.name == entry.text.cut_last(':').0.trim() }

  entry.allow_only(["needs"])
  (name, measure) = entry.text.cut_last(':')
  height = parse_height(measure) else fail entry.mistake(
    "expected a name and a height from -1000 to 1000 m, as in 'level Nacelle: 105.5 m'"
  )
  Level { name: name.trim(), height }
}

fn Reader.declare_state(edit self, entry: Entry, state: ProcedureId) {
  entered = Need { state, is_entered: true }
  @declare_need(entry, entered)
  if entry.only_child("opposite") is some(line) { @declare_need(line, entered.opposite()) }
}

// `opposite not locked` under `state locked` only repeats what that name already means.
fn Reader.declare_need(edit self, entry: Entry, need: Need) {
  @needs.declare_or_repeat(entry, entry.text, need)
  @needs.declare_or_repeat(entry, "not {entry.text}", need.opposite())
}

fn Reader.read_procedures(self, entries: [Entry]) -> List<Procedure> {
  claim if succeeds {
    result.size == entries.size and every id, entry in entries {
      if entry.keyword == "task" or entry.keyword == "state" { is_read_from(result[id], entry) }
    }
  }

  claim if succeeds {
    every procedure in result { are_on(procedure.steps, @levels) }
  }

  entries.map(entry => if entry.keyword == "task" { @read_task(entry) } else { @read_state(entry) })
}

fn Reader.read_state(self, entry: Entry) -> Procedure {
  claim if succeeds and entry.keyword == "state" { is_read_from(result, entry) }
  claim if succeeds { are_on(result.steps, @levels) }

  entry.allow_only(["opposite", "at", "needs", "uses", "keeps"], steps: ["enter", "undo"])
  entering = @read_steps(entry, "enter")
  opposite_name = entry.only_child("opposite")?.text else "not {entry.text}"
  state = Procedure {
    name: entry.text,
    kind: :state(entering_steps: entering.size, opposite_name),
    holds: @read_needs(entry),
    keeps: read_amounts(@items, entry, "keeps", are_tools: true),
    steps: entering + @read_steps(entry, "undo"),
  }

  // The crew mustn't be told to close the hub hatch from inside.
  id = @needs.find(entry, entry.text).state
  for at, line in entry.children_with("enter") + entry.children_with("undo") {
    level = state.steps[at].level
    if level.needs.any(need => need.state == id) {
      fail line.mistake("'{state.name}' can't be changed at '{level.name}', whose needs name it")
    }
  }

  state
}

fn Reader.read_task(self, entry: Entry) -> Procedure {
  claim if succeeds and entry.keyword == "task" { is_read_from(result, entry) }
  claim if succeeds { are_on(result.steps, @levels) }

  entry.allow_only(["at", "needs", "uses", "keeps"], steps: ["step"])
  Procedure {
    name: entry.text,
    kind: :task,
    holds: @read_needs(entry),
    keeps: read_amounts(@items, entry, "keeps", are_tools: true),
    steps: @read_steps(entry, "step"),
  }
}

fn Reader.read_steps(self, procedure: Entry, keyword: Str) -> List<Step> {
  claim if succeeds { are_read_from(result, lines_under(procedure, keyword)) }
  claim if succeeds { are_on(result, @levels) }

  steps = procedure.children_with(keyword)
  if steps.is_empty() {
    fail procedure.mistake("'{procedure.text}' has no '{keyword}' line")
  }

  steps.map(step => @read_step(procedure, step))
}

fn Reader.read_step(self, procedure: Entry, entry: Entry) -> Step {
  claim if succeeds { is_step_of(result, entry) and @levels.has(result.level) }

  entry.allow_only(["at", "needs", "uses", "takes"])
  usual_level = @read_at(procedure)
  level = @read_at(entry) else usual_level
  Step {
    text: entry.text,
    level: level
      else fail entry.mistake("neither the step nor its {procedure.keyword} has an 'at' line"),
    needs: @read_needs(entry),
    uses: read_uses(@items, procedure, entry),
    takes: read_takes(entry),
  }
}

fn read_takes(step: Entry) -> Minutes? {
  line = try step.only_child("takes")
  minutes = parse_minutes(line.text)
    else fail line.mistake("expected whole minutes from 1 to 1440, as in 'takes 15 min'")
  minutes
}

fn Reader.read_at(self, entry: Entry) -> Level? {
  line = try entry.only_child("at")
  @levels[@level_ids.find(line, line.text)]
}

fn Reader.read_needs(self, entry: Entry) -> List<Need> {
  entry.children_with("needs").map(line => @needs.find(line, line.text))
}

// `WTG #3` is a name, but `HT-03 # urgent` would give HT-03 a second pack.
fn refuse_remark(visit: Entry) {
  claim succeeds == has_digit_after_every_hash(visit.text)

  for at, byte in visit.text.bytes {
    if byte == '#' and visit.text.get(at + 1) is not some('0'..='9') {
      fail visit.mistake(
        "a comment needs its own line: in a turbine's name, '#' has to be followed by a digit"
      )
    }
  }
}

// `sources` are the entries that the procedures were read from.
fn Reader.read_visit(self, entry: Entry, procedures: [Procedure], sources: [Entry]) -> Visit {
  claim if succeeds { is_visit_of(result, entry) }

  entry.allow_only(["task", "must", "window", "break", "ascent", "descent"])
  if entry.text.has('/') or entry.text.has('\\') {
    fail entry.mistake("a turbine's name can't have a slash, since it names a file")
  }

  listed = entry.children.filter(line => line.keyword == "task" or line.keyword == "must")
  if listed.is_empty() { fail entry.mistake("'{entry.text}' has no 'task' line") }
  var tasks = List<ProcedureId>(), musts = List<ProcedureId>()
  for at, line in listed {
    invariant tasks.size == at
    invariant musts.size == listed[..at].count(past => past.keyword == "must")

    task = @tasks.find(line, line.text)
    if tasks.has(task) { fail line.mistake("the visit already has '{line.text}'") }
    tasks.push(task)
    if line.keyword == "must" { musts.push(task) }
  }

  window = read_window(@paces, entry)
  if window is not none { require_takes(entry, tasks, procedures, sources) }
  Visit { turbine: entry.text, tasks, musts, window }
}

// Every state has to be timed, even one that the visit's tasks don't need.
fn require_takes(visit: Entry, tasks: [ProcedureId], procedures: [Procedure], sources: [Entry]) {
  for id, procedure in procedures {
    if procedure.kind is :task and not tasks.has(id) { continue }
    if procedure.steps.any(step => step.takes is none) {
      line = first_untimed_line(sources[id])
      fail line.mistake("the step needs a 'takes' line, since '{visit.text}' has a window")
    }
  }
}

// This goes by the file's order, where an `undo` may come before an `enter`.
fn first_untimed_line(procedure: Entry) -> Entry {
  procedure.children.first_where(line => {
    line.keyword is "step" | "enter" | "undo" and line.children_with("takes").is_empty()
  }) else panic("a step with no time has no 'takes' line")
}

// The procedure has the entry's steps in their order, and a need for each of its `needs` lines.
spec fn is_read_from(procedure: Procedure, entry: Entry) -> Bool {
  entering = lines_under(entry, "enter")
  procedure.name == entry.text
    and procedure.holds.size == lines_under(entry, "needs").size
    and match procedure.kind {
      :task =>
        entry.keyword == "task" and are_read_from(procedure.steps, lines_under(entry, "step"))
      :state(entering_steps, _) => entry.keyword == "state"
        and entering_steps == entering.size
        and are_read_from(procedure.steps, entering + lines_under(entry, "undo"))
    }
}

spec fn are_read_from(steps: [Step], lines: [Entry]) -> Bool {
  steps.size == lines.size and every at, line in lines { is_step_of(steps[at], line) }
}

spec fn is_step_of(step: Step, line: Entry) -> Bool {
  step.text == line.text and step.needs.size == lines_under(line, "needs").size
}

spec fn is_level_of(level: Level, entry: Entry) -> Bool {
  level.name == entry.text.cut_last(':').0.trim()
    and level.needs.size == lines_under(entry, "needs").size
}

spec fn are_named_by(levels: [Level], entries: [Entry]) -> Bool {
  levels.size == entries.size
    and every at, level in levels { level.name == entries[at].text.cut_last(':').0.trim() }
}

spec fn are_on(steps: [Step], levels: [Level]) -> Bool {
  every step in steps { levels.has(step.level) }
}

spec fn lines_under(entry: Entry, keyword: Str) -> [Entry] {
  entry.children.filter(line => line.keyword == keyword)
}

spec fn has_digit_after_every_hash(name: Str) -> Bool {
  every at in 0..name.size {
    if name[at] == '#' { at + 1 < name.size and '0' <= name[at + 1] <= '9' }
  }
}

spec fn is_visit_of(visit: Visit, entry: Entry) -> Bool {
  visit.turbine == entry.text
    and visit.tasks.size == lines_under(entry, "task").size + lines_under(entry, "must").size
    and visit.musts.size == lines_under(entry, "must").size
    and (visit.window is none) == (lines_under(entry, "window").size == 0)
    and lines_under(entry, "break").size == if visit.window?.meal is none { 0 } else { 1 }
}
