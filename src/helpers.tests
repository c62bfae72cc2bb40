// Samples that the tests of several modules share.
import ./catalog { Catalog, Procedure, ProcedureId }
import ./checklist { Line }
import ./outline
import ./reader

pub const library: Str = embed "../examples/library.txt"

// Smaller sites, which also have paces and a time for every step.
pub const tower: Str = embed "../test/sites/tower.txt"
pub const oil_and_hoist: Str = embed "../test/sites/oil_and_hoist.txt"

pub fn described_with_library(text: Str = "") -> Catalog {
  reader.read_catalog(outline.parse("library", library) + outline.parse("f", text))
}

// Reads a description that may use the levels Base, Yaw and Top.
pub fn described(text: Str) -> Catalog {
  levels = outline.parse("levels", "level Base: 0 m\nlevel Yaw: 90 m\nlevel Top: 100 m")
  reader.read_catalog(levels + outline.parse("f", text))
}

pub fn mistake_in(text: Str) -> Text {
  _ = described(text) catch mistake { return "{mistake.place}: {mistake.message}" }
  "none"
}

pub fn task_ids(procedures: [Procedure]) -> List<ProcedureId> {
  List.filled_by(procedures.size, id => ProcedureId(id)).filter(id => procedures[id].kind is :task)
}

// Finds the lines for steps that each have one word of their own, as in "lock grease unlock".
pub fn lines_of(sample: Catalog, words: Str) -> List<Line> {
  words.words().map(word => {
    for id, procedure in sample.procedures {
      if procedure.steps.find_where(step => step.text == word) is some(step) {
        return Line { procedure: id, step }
      }
    }

    panic("the sample has no such step")
  })
}
