// Reads tasks and states, with their steps.
import ../catalog { Level, Minutes, Procedure, Step }
import ../outline { Entry, lines_under }
import ./amounts { read_amounts, read_uses }
import ./glossary { Glossary }
import ./numbers { parse_minutes }

pub fn read_procedures(glossary: Glossary, entries: [Entry]) -> List<Procedure> {
  claim if succeeds {
    result.size == entries.size and every id, entry in entries {
      if entry.keyword == "task" or entry.keyword == "state" { is_read_from(result[id], entry) }
    }
  }

  claim if succeeds {
    every procedure in result { are_on(procedure.steps, glossary.levels) }
  }

  entries.map(entry => if entry.keyword == "task" {
    read_task(glossary, entry)
  } else {
    read_state(glossary, entry)
  })
}

fn read_state(glossary: Glossary, entry: Entry) -> Procedure {
  claim if succeeds and entry.keyword == "state" { is_read_from(result, entry) }
  claim if succeeds { are_on(result.steps, glossary.levels) }

  entry.allow_only(["opposite", "at", "needs", "uses", "keeps"], steps: ["enter", "undo"])
  entering = read_steps(glossary, entry, "enter")
  opposite_name = entry.only_child("opposite")?.text else "not {entry.text}"
  state = Procedure {
    name: entry.text,
    kind: :state(entering_steps: entering.size, opposite_name),
    holds: glossary.read_needs(entry),
    keeps: read_amounts(glossary.items, entry, "keeps", are_tools: true),
    steps: entering + read_steps(glossary, entry, "undo"),
  }

  // The crew mustn't be told to close the hub hatch from inside.
  id = glossary.needs.find(entry, entry.text).state
  for at, line in entry.children_with("enter") + entry.children_with("undo") {
    level = state.steps[at].level
    if level.needs.any(need => need.state == id) {
      fail line.mistake("'{state.name}' can't be changed at '{level.name}', whose needs name it")
    }
  }

  state
}

fn read_task(glossary: Glossary, entry: Entry) -> Procedure {
  claim if succeeds and entry.keyword == "task" { is_read_from(result, entry) }
  claim if succeeds { are_on(result.steps, glossary.levels) }

  entry.allow_only(["at", "needs", "uses", "keeps"], steps: ["step"])
  Procedure {
    name: entry.text,
    kind: :task,
    holds: glossary.read_needs(entry),
    keeps: read_amounts(glossary.items, entry, "keeps", are_tools: true),
    steps: read_steps(glossary, entry, "step"),
  }
}

fn read_steps(glossary: Glossary, procedure: Entry, keyword: Str) -> List<Step> {
  claim if succeeds { are_read_from(result, lines_under(procedure, keyword)) }
  claim if succeeds { are_on(result, glossary.levels) }

  steps = procedure.children_with(keyword)
  if steps.is_empty() {
    fail procedure.mistake("'{procedure.text}' has no '{keyword}' line")
  }

  steps.map(step => read_step(glossary, procedure, step))
}

fn read_step(glossary: Glossary, procedure: Entry, entry: Entry) -> Step {
  claim if succeeds {
    is_step_of(result, entry) and glossary.levels.has(result.level)
  }

  entry.allow_only(["at", "needs", "uses", "takes"])
  usual_level = glossary.read_at(procedure)
  level = glossary.read_at(entry) else usual_level
  Step {
    text: entry.text,
    level: level
      else fail entry.mistake("neither the step nor its {procedure.keyword} has an 'at' line"),
    needs: glossary.read_needs(entry),
    uses: read_uses(glossary.items, procedure, entry),
    takes: read_takes(entry),
  }
}

fn read_takes(step: Entry) -> Minutes? {
  line = try step.only_child("takes")
  minutes = parse_minutes(line.text)
    else fail line.mistake("expected whole minutes from 1 to 1440, as in 'takes 15 min'")
  minutes
}

// The procedure has the entry's steps in their order, and a need for each of its `needs` lines.
pub spec fn is_read_from(procedure: Procedure, entry: Entry) -> Bool {
  entering = lines_under(entry, "enter")
  procedure.name == entry.text
    and procedure.holds.size == lines_under(entry, "needs").size
    and match procedure.kind {
      :task =>
        entry.keyword == "task" and are_read_from(procedure.steps, lines_under(entry, "step"))
      :state(entering_steps, _) => entry.keyword == "state"
        and entering_steps == entering.size
        and are_read_from(procedure.steps, entering + lines_under(entry, "undo"))
    }
}

spec fn are_read_from(steps: [Step], lines: [Entry]) -> Bool {
  steps.size == lines.size and every at, line in lines { is_step_of(steps[at], line) }
}

spec fn is_step_of(step: Step, line: Entry) -> Bool {
  step.text == line.text and step.needs.size == lines_under(line, "needs").size
}

spec fn are_on(steps: [Step], levels: [Level]) -> Bool {
  every step in steps { levels.has(step.level) }
}
