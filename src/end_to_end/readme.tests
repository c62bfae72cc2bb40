// README.md's examples run as they're shown.
import server/scenarios { CommandResult, run_command }
import ../main { printed_for, with_files }

const readme: Str = embed "../../README.md"
const first_example: Str = embed "../../examples/first.txt"

// Returns one of the fenced blocks after a heading, counting from 0.
fn block(heading: Str, number: Size) -> Text {
  rest = readme.cut_text("## {heading}\n").1 else panic("no such heading")
  rest.split_text("```\n").get(2 * number + 1) else panic("no such block")
}

test "the first example prints the pack that's shown" with scenarios {
  expect block("A first pack", 0) == first_example
  with_files(first_example, "", () => {
    expect run_command("site.txt") == CommandResult { stdout: block("A first pack", 2) }
  })
}

test "the example of the format is a whole file" with scenarios {
  expect printed_for(block("Describing the work", 0)).starts_with("WORK PACK: HT-03\n")
}

test "the examples of a window and a break print what's shown" with scenarios {
  example = block("Fitting a visit into its hours", 0)
  expect printed_for(example).starts_with(block("Fitting a visit into its hours", 1))

  (site, _) = example.cut_text("visit ")
  expect printed_for(site, block("The meal break", 0)).ends_with(block("The meal break", 1))
}
