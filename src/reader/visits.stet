// Reads a visit: its turbine, its tasks and any window.
import ../catalog { Procedure, ProcedureId, Visit }
import ../outline { Entry, lines_under }
import ./glossary { Glossary }
import ./hours { read_window }

// `WTG #3` is a name, but `HT-03 # urgent` would give HT-03 a second pack.
pub fn refuse_remark(visit: Entry) {
  claim succeeds == has_digit_after_every_hash(visit.text)

  for at, byte in visit.text.bytes {
    if byte == '#' and visit.text.get(at + 1) is not some('0'..='9') {
      fail visit.mistake(
        "a comment needs its own line: in a turbine's name, '#' has to be followed by a digit"
      )
    }
  }
}

// `sources` are the entries that the procedures were read from.
pub fn read_visit(
  glossary: Glossary,
  entry: Entry,
  procedures: [Procedure],
  sources: [Entry],
) -> Visit {
  claim if succeeds { is_visit_of(result, entry) }

  entry.allow_only(["task", "must", "window", "break", "ascent", "descent"])
  if entry.text.has('/') or entry.text.has('\\') {
    fail entry.mistake("a turbine's name can't have a slash, since it names a file")
  }

  listed = entry.children.filter(line => line.keyword == "task" or line.keyword == "must")
  if listed.is_empty() { fail entry.mistake("'{entry.text}' has no 'task' line") }
  var tasks = List<ProcedureId>(), musts = List<ProcedureId>()
  for at, line in listed {
    invariant tasks.size == at
    invariant musts.size == listed[..at].count(past => past.keyword == "must")

    task = glossary.tasks.find(line, line.text)
    if tasks.has(task) { fail line.mistake("the visit already has '{line.text}'") }
    tasks.push(task)
    if line.keyword == "must" { musts.push(task) }
  }

  window = read_window(glossary.paces, entry)
  if window is not none { require_takes(entry, tasks, procedures, sources) }
  Visit { turbine: entry.text, tasks, musts, window }
}

// Every state has to be timed, even one that the visit's tasks don't need.
fn require_takes(visit: Entry, tasks: [ProcedureId], procedures: [Procedure], sources: [Entry]) {
  for id, procedure in procedures {
    if procedure.kind is :task and not tasks.has(id) { continue }
    if procedure.steps.any(step => step.takes is none) {
      line = first_untimed_line(sources[id])
      fail line.mistake("the step needs a 'takes' line, since '{visit.text}' has a window")
    }
  }
}

// This goes by the file's order, where an `undo` may come before an `enter`.
fn first_untimed_line(procedure: Entry) -> Entry {
  procedure.children.first_where(line => {
    line.keyword is "step" | "enter" | "undo" and line.children_with("takes").is_empty()
  }) else panic("a step with no time has no 'takes' line")
}

pub spec fn has_digit_after_every_hash(name: Str) -> Bool {
  every at in 0..name.size {
    if name[at] == '#' { at + 1 < name.size and '0' <= name[at + 1] <= '9' }
  }
}

pub spec fn is_visit_of(visit: Visit, entry: Entry) -> Bool {
  visit.turbine == entry.text
    and visit.tasks.size == lines_under(entry, "task").size + lines_under(entry, "must").size
    and visit.musts.size == lines_under(entry, "must").size
    and (visit.window is none) == (lines_under(entry, "window").size == 0)
    and lines_under(entry, "break").size == if visit.window?.meal is none { 0 } else { 1 }
}
