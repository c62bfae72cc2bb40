// workpack FILE...
import cli
import io
import system
import ./outline { Entry, Mistake }
import ./pack
import ./planner { Unplannable }
import ./reader

// Merges the tasks that are due on each turbine into one checklist, with its lifting bag lists.
data Options {
  files: Files,  // descriptions of levels, tools, consumables, states, tasks and visits
}

type Files = List<cli.File> where it.size > 0

Options is cli.Cli { files as "FILE" }

// The files were read, but no work pack can be made from them.
data Refusal { message: Text }

fn read_entries(files: [cli.File]) -> List<Entry> {
  files.flat_map(file => outline.parse("{file.path()}", io.read_text(file.path())))
}

fn run(options: Options) {
  described = reader.read_catalog(read_entries(options.files))
  if described.visits.is_empty() { fail Refusal { message: "the files describe no visit" } }

  // Every visit is planned before anything is written, so a refusal leaves no partial set of packs.
  packs = described.visits.map(visit => {
    plan = planner.plan(described.procedures, visit.tasks) catch reason {
      fail Refusal { message: "{visit.turbine}: {explain(reason)}" }
    }

    pack.text(visit.turbine, plan)
  })

  io.with_stdout(add => add(packs.join("\n\n")))
}

fn explain(reason: Unplannable) -> Text {
  match reason {
    :impossible(task) => "'{task}' can't be done: no order of preparation and restoration meets all that it and its states need"
    :too_tangled(task) => "no way to prepare for '{task}' was found in a long search: see whether its states' needs contradict each other"
  }
}

fn report(exit_code: u8, message: Str) -> u8 {
  io.report(exit_code, "workpack: {system.unquoted_line(message)}")
}

fn main() -> u8 {
  options = cli.read<Options>("workpack") catch e { return cli.report(e) }
  run(options) catch failure {
    return match failure {
      Mistake(mistake) => report(1, "{mistake.place}: {mistake.message}")
      Refusal(refusal) => report(1, refusal.message)
      io.Error(error) => report(2, "{error}")
    }
  }

  0
}
