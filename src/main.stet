// workpack FILE... [--out FOLDER]
import cli
import io
import system
import ./fitting { Overrun }
import ./outline { Entry, Mistake }
import ./pack
import ./planner { Unplannable }
import ./reader
import ./verdicts

// Merges the tasks that are due on each turbine into one checklist, with its lifting bag lists.
data Options {
  files: Files,    // descriptions of levels, tools, consumables, states, tasks, paces and visits
  out: cli.File?,  // save each pack in this folder as TURBINE.txt, and print none
}

type Files = List<cli.File> where it.size > 0

Options is cli.Cli { files as "FILE", out as "-o --out FOLDER" }

// The files were read, but no work pack can be made from them.
data Refusal { message: Text }

data Pack { turbine: Text, text: Text }

fn read_entries(files: [cli.File]) -> List<Entry> {
  files.flat_map(file => outline.parse("{file.path()}", io.read_text(file.path())))
}

fn run(options: Options) {
  // Every visit is planned before anything is saved, so a refusal leaves no partial set of packs.
  claim before planner.plan(_, _, _, _) { io.save never called }
  claim before io.save(_, _, _) { planner.plan never failed and fitting.fit never failed }
  claim if succeeds {
    planner.plan never failed and fitting.fit never failed and io.save never failed
  }

  // A checklist that's cut off has lost its restoration, so it mustn't pass for a whole one.
  claim if succeeds { io.with_stdout never failed }

  described = reader.read_catalog(read_entries(options.files))
  if described.visits.is_empty() { fail Refusal { message: "the files describe no visit" } }

  packs = described.visits.map(visit => {
    fitted = fitting.fit(described.procedures, visit) catch failure {
      why = match failure {
        Unplannable(reason) => verdicts.unplannable_text(reason)
        Overrun(overrun) => verdicts.overrun_text(overrun)
      }

      fail Refusal { message: "{visit.turbine}: {why}" }
    }

    Pack { turbine: visit.turbine, text: pack.text(visit.turbine, fitted.plan, fitted.deferred) }
  })

  match options.out {
    some(folder) => save_packs(folder.path(), packs, options.files)
    none => io.with_stdout(add => add(packs.map(made => made.text).join("\n\n")))
  }
}

fn Pack.path_in(self, folder: Path) -> Path { "{folder}/{@turbine}.txt" }

fn save_packs(folder: Path, packs: [Pack], inputs: [cli.File]) {
  for made in packs {
    if inputs.any(input => io.is_same_file(input.path(), made.path_in(folder))) {
      fail Refusal {
        message: "{made.turbine}: its pack would replace one of the files that were read",
      }
    }
  }

  io.make_folders(folder)
  for made in packs { io.save(made.path_in(folder), made.text) }
}

fn report(exit_code: u8, message: Str) -> u8 {
  io.report(exit_code, "workpack: {system.unquoted_line(message)}")
}

fn main() -> u8 {
  options = cli.read<Options>("workpack") catch e { return cli.report(e) }
  run(options) catch failure {
    return match failure {
      Mistake(mistake) => report(1, "{mistake.place}: {mistake.message}")
      Refusal(refusal) => report(1, refusal.message)
      io.Error(error) => report(2, "{error}")
    }
  }

  0
}
