// The things of one kind that have been declared, by name.
import unicode
import ../outline { Entry }

pub type Names<T> { noun: Text, by_key: Map<Text, T> = Map() }

// The noun is what a mistake calls these things.
pub fn Names.new<T>(noun: Str) -> Names<T> { Names { noun } }

pub fn Names.declare<T: Copy + Owned>(edit self, entry: Entry, name: Str, take value: T) {
  key = key_of(name)
  if key.is_empty() { fail entry.mistake("a {@noun} needs a name") }
  if @by_key.has(key) {
    fail entry.mistake("there's already a {@noun} named '{name}'")
  }

  @by_key[key] = value
}

// Also accepts a name that has been declared with this same meaning.
pub fn Names.declare_or_repeat<T: Copy + Owned + Equal>(
  edit self,
  entry: Entry,
  name: Str,
  take value: T,
) {
  if @by_key.get(key_of(name)) != value { @declare(entry, name, value) }
}

pub fn Names.find<T: Copy + Owned>(self, entry: Entry, name: Str) -> T {
  @by_key.get(key_of(name)) else fail entry.mistake("there's no {@noun} named '{name}'")
}

// Pasted text may have no-break spaces and soft hyphens, which a planner can't see.
fn key_of(name: Str) -> Text {
  visible = Text.from_chars(name.char_list().filter(char => not unicode.is_default_ignorable(char)))
  unicode.name_key(unicode.words(visible).join(" "))
}
