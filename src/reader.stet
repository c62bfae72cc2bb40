// Turns an outline into a catalog. A name may be used before the line that declares it, so every
// name is declared first. The modules in reader/ then read each kind of entry.
import ./catalog { Catalog, Level }
import ./outline { Entry }
import ./reader/amounts { read_item }
import ./reader/glossary { Glossary }
import ./reader/levels { are_named_by, is_level_of, read_level, with_needs }
import ./reader/procedures { is_read_from, read_procedures }
import ./reader/visits { has_digit_after_every_hash, is_visit_of, read_visit, refuse_remark }

pub fn read_catalog(entries: [Entry]) -> Catalog {
  spec declared = entries.filter(entry => entry.keyword == "task" or entry.keyword == "state")
  claim if succeeds {
    result.procedures.size == declared.size
      and every id, entry in declared { is_read_from(result.procedures[id], entry) }
  }

  // No step is left with a level that has lost a need.
  claim if succeeds {
    every procedure in result.procedures {
      every step in procedure.steps {
        any entry in entries { entry.keyword == "level" and is_level_of(step.level, entry) }
      }
    }
  }

  spec due = entries.filter(entry => entry.keyword == "visit")
  claim if succeeds {
    result.visits.size == due.size
      and every at, entry in due { is_visit_of(result.visits[at], entry) }
  }

  // No remark is ever taken for part of a turbine's name.
  claim if succeeds {
    every visit in result.visits { has_digit_after_every_hash(visit.turbine) }
  }

  var glossary = Glossary {}, levels = List<Level>(), level_entries = List<Entry>()
  var procedure_entries = List<Entry>(), visit_entries = List<Entry>()
  for at, entry in entries {
    invariant identical(
      procedure_entries,
      entries[..at].filter(past => past.keyword == "task" or past.keyword == "state"),
    )
    invariant identical(visit_entries, entries[..at].filter(past => past.keyword == "visit"))
    invariant identical(level_entries, entries[..at].filter(past => past.keyword == "level"))
    invariant are_named_by(levels, level_entries)
    invariant every visit in visit_entries { has_digit_after_every_hash(visit.text) }

    match entry.keyword {
      "level" => {
        level = read_level(entry)
        glossary.level_ids.declare(entry, level.name, levels.size)
        levels.push(level)
        level_entries.push(entry)
      }
      "tool" | "consumable" => {
        item = read_item(entry)
        glossary.items.declare(entry, item.name, item)
      }
      "state" => {
        glossary.declare_state(entry, procedure_entries.size)
        procedure_entries.push(entry)
      }
      "task" => {
        glossary.tasks.declare(entry, entry.text, procedure_entries.size)
        procedure_entries.push(entry)
      }
      "visit" => {
        refuse_remark(entry)
        glossary.turbines.declare(entry, entry.text, ())
        visit_entries.push(entry)
      }
      "ascent" | "descent" => glossary.paces.declare(entry)
      else => fail entry.mistake(
        "expected level, tool, consumable, state, task, visit, ascent or descent"
      )
    }
  }

  glossary.levels = with_needs(glossary, levels, level_entries)
  procedures = read_procedures(glossary, procedure_entries)
  visits = visit_entries.map(entry => read_visit(glossary, entry, procedures, procedure_entries))
  Catalog { procedures, visits }
}
