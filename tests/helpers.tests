// What the tests of examples share. These call the package, so no model may use them.
import ditto { Blanks, Mark, Notation, add_marks, expand, expand_partly, whole_entries }

// One mark of each kind.
pub const usual_marks: List<Mark> = [Mark.word(`"`), Mark.field("do."), Mark.phrase("—")]

pub fn aligned(blanks: Blanks = :stay_blank) -> Notation { Notation(usual_marks, :aligned, blanks) }

pub fn quotes() -> Notation { Notation([Mark.word(`"`)]) }

// The list's unclear marks, as they're printed.
pub fn reports(list: Str, notation: Notation) -> List<Text> {
  expand_partly(list, notation).unclear.map(mark => "{mark}")
}

// The fields of each whole entry.
pub fn fields_of(list: Str, notation: Notation) -> List<List<Text>> {
  whole_entries(list, notation).entries.map(entry => entry.fields)
}

pub fn expect_both_ways(full: Str, marked: Str, notation: Notation) {
  expect add_marks(full, notation) == marked
  expect expand(marked, notation) == full
}
