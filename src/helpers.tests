// Samples that the tests of several modules share.
import ./catalog { Catalog }
import ./outline
import ./reader

// Reads a description that may use the levels Base, Yaw and Top.
pub fn described(text: Str) -> Catalog {
  levels = outline.parse("levels", "level Base: 0 m\nlevel Yaw: 90 m\nlevel Top: 100 m")
  reader.read_catalog(levels + outline.parse("f", text))
}
