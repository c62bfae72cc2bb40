// Splits a planner's file into lines that nest by their indentation, each a keyword and its text.
import unicode

// Where a line stands, as "FILE:LINE".
pub type Place = Text

pub data Entry { place: Place, keyword: Text, text: Text, children: List<Entry> = [] }

pub data Mistake { place: Place, message: Text }

pub fn Entry.mistake(self, message: Str) -> Mistake { Mistake { place: @place, message } }

pub fn Entry.repeated(self) -> Mistake {
  article = if "aeiou".has(@keyword[0]) { "an" } else { "a" }
  @mistake("there's already {article} '{@keyword}' line")
}

pub fn Entry.children_with(self, keyword: Str) -> List<Entry> {
  @children.filter(line => line.keyword == keyword)
}

pub fn Entry.only_child(self, keyword: Str) -> Entry? {
  lines = @children_with(keyword)
  if lines.get(1) is some(second) { fail second.repeated() }
  lines.first()
}

// Refuses any line that wouldn't be read, since it might be a need. Of the lines that are allowed,
// only steps may have more lines under them.
pub fn Entry.allow_only(self, details: [Str], steps: [Str] = []) {
  for line in @children {
    if steps.has(line.keyword) { continue }
    if not details.has(line.keyword) {
      fail line.mistake("'{line.keyword}' doesn't belong under '{@keyword}'")
    }

    line.allow_only([])
  }
}

// The deepest lines describe a step, which is under a task or a state.
const deepest = 3

const indent_chars = ascii_set(" \t")

// An editor may start a new line at any of these. A need that followed one would look like a line
// of its own, but be read as the end of a comment or of a step's text.
const other_line_breaks: List<Text> = ["\r", "\u{b}", "\u{c}", "\u{85}", "\u{2028}", "\u{2029}"]

pub fn parse(file_name: Str, text: Str) -> List<Entry> {
  var entries = List<Entry>()
  var indents: List<Str> = [""]  // Those of the last line and the lines that it's under.
  for index, line in text.lines() {
    content = unicode.trim(line)
    place = "{file_name}:{index + 1}"
    if other_line_breaks.any(line_break => content.contains(line_break)) {
      fail Mistake { place, message: "the line has a line break that isn't LF or CR LF" }
    }

    if content.is_empty() or content.starts_with("#") { continue }
    entry = parse_line(place, content)

    // Indentation decides whether a need is a step's or a whole task's, so none is guessed at.
    unindented = line.trim_start_chars(indent_chars)
    indent = line[..line.size - unindented.size]
    if not unindented.starts_with(content) {
      fail entry.mistake("indent with plain spaces or tabs")
    }

    previous = indents[indents.size - 1]
    if indents.find(indent) is some(depth) {
      indents.truncate(depth + 1)
    } else if indent.starts_with(previous) and not entries.is_empty() and indents.size < deepest {
      indents.push(indent)
    } else {
      fail entry.mistake("the indentation doesn't line up with a line above")
    }

    add_at_depth(edit entries, indents.size - 1, entry)
  }

  entries
}

fn parse_line(place: Str, content: Str) -> Entry {
  spaced = content.words().list().join(" ")
  if spaced.char_list().any(char => char.is_unsafe_to_print()) {
    fail Mistake { place, message: "the line has a control character" }
  }

  (keyword, text) = spaced.cut(' ')
  Entry {
    place,
    keyword,
    text: text else fail Mistake { place, message: "expected some text after '{keyword}'" },
  }
}

fn add_at_depth(edit entries: List<Entry>, depth: Int, take entry: Entry) {
  if depth == 0 { return entries.push(entry) }
  add_at_depth(edit entries[entries.size - 1].children, depth - 1, entry)
}

pub spec fn lines_under(entry: Entry, keyword: Str) -> [Entry] {
  entry.children.filter(line => line.keyword == keyword)
}
