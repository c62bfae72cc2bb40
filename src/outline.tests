fn shape(entries: [Entry]) -> Text {
  entries.map(entry => "{entry.keyword}={entry.text}({shape(entry.children)})").join(" ")
}

test "lines nest by their indentation" {
  text = "task a\n  step b\n    needs c\n  needs d\nvisit e\n\ttask a"
  expect shape(parse("f", text)) == "task=a(step=b(needs=c()) needs=d()) visit=e(task=a())"
}

test "comments, blank lines, extra spaces and what Windows adds are passed over" {
  entries = parse("f", "\u{feff}# note\r\n\r\n   # note\r\nstep \t Løsne  bolt #3 \r\n")
  expect entries == [Entry { place: "f:4", keyword: "step", text: "Løsne bolt #3" }]
}

test "indentation that could mean two things is refused" {
  text = each(
    "\n\n\n  a b",
    "a b\n  a b\n      a b\n    a b",
    "a b\n\n  a b\n\ta b",
    "a b\n a b\n  a b\n   a b",
    "a b\n\n  a b\n  \u{a0}a b",
  )
  expect parse("f", text) fails Mistake { place: "f:4", .. }
}

test "a need isn't lost behind something that an editor may show as a line break" {
  first = each("  step b", "  # note")
  line_break = each("\r", "\u{b}", "\u{c}", "\u{85}", "\u{2028}", "\u{2029}")
  expect parse("f", "task a\n{first}{line_break}  needs c") fails Mistake { place: "f:2", .. }
}

test "a line break in the indentation doesn't turn a task's need into one step's" {
  expect parse("f", "task a\n  step b\n  step c\n  \r  needs d") fails Mistake { place: "f:4", .. }
}

test "wherever a stray line break is, the file is refused or read as an editor shows it" {
  text = "task a\n  # note\n  step b\n    at c\n\n  step d\n  needs e\nvisit f\n\ttask a\n"
  line_break = each("\r", "\u{b}", "\u{c}", "\u{85}", "\u{2028}", "\u{2029}")
  indent = each("", "  ", "    ", "\t")
  for at in 0..=text.size {
    entries = parse("f", "{text[..at]}{line_break}{indent}{text[at..]}") catch _ { continue }
    expect shape(entries) == shape(parse("f", "{text[..at]}\n{indent}{text[at..]}"))
  }
}

expect parse("f", "task") fails Mistake { message: "expected some text after 'task'", .. }

expect parse("f", "task \u{1b}[2J") fails Mistake {
  message: "the line has a control character",
  ..,
}
