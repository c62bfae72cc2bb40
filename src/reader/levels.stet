// Reads levels. Their needs come second, since those can't be read until every state is declared.
import ../catalog { Level }
import ../outline { Entry, lines_under }
import ./glossary { Glossary }
import ./numbers { parse_height }

// Reads a level's name and height, but not its needs.
pub fn read_level(entry: Entry) -> Level {
  claim if succeeds { result.name == entry.text.cut_last(':').0.trim() }

  entry.allow_only(["needs"])
  (name, measure) = entry.text.cut_last(':')
  height = parse_height(measure) else fail entry.mistake(
    "expected a name and a height from -1000 to 1000 m, as in 'level Nacelle: 105.5 m'"
  )
  Level { name: name.trim(), height }
}

pub fn with_needs(glossary: Glossary, levels: [Level], entries: [Entry]) -> List<Level> {
  proved require are_named_by(levels, entries)
  claim if succeeds {
    result.size == entries.size and every at, level in result { is_level_of(level, entries[at]) }
  }

  List.filled_by(levels.size, at => Level { ..levels[at], needs: glossary.read_needs(entries[at]) })
}

pub spec fn is_level_of(level: Level, entry: Entry) -> Bool {
  level.name == entry.text.cut_last(':').0.trim()
    and level.needs.size == lines_under(entry, "needs").size
}

pub spec fn are_named_by(levels: [Level], entries: [Entry]) -> Bool {
  levels.size == entries.size
    and every at, level in levels { level.name == entries[at].text.cut_last(':').0.trim() }
}
