// Replaces the parts of a list's entries that repeat the entry above with ditto marks or dashes,
// and fills such marks back in.

pub module

import ./src/marks
import ./src/notation as notations

pub type Mark = marks.Mark
pub type Meaning = marks.Meaning
pub type Notation = notations.Notation
pub type Fields = notations.Fields
pub type NotationError = notations.NotationError
