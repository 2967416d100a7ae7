// This file is only here for its proof. The package's users can't import it.
import ./ditto { NotInFull, Notation, Unclear }

// If a list is accepted, expanding its marks succeeds and restores it exactly.
pub fn round_trip(list: Str, notation: Notation) -> Text fails NotInFull | Unclear {
  claim fails NotInFull or (succeeds and result == list)

  ditto.expand(ditto.add_marks(list, notation), notation)
}
