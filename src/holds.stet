// A mark is held if it has to be left, though its own field may give it a source. That's so if its
// filling hangs on an unclear mark's padding (padding_holds.stet), or would spell the separator
// (separator_holds.stet). Those files find the holds, and only this one applies them.
import ./reasons { Cause }
import ./sources { Source }

// The held marks of a line, and of one field. Nothing past the end of either list is held.
pub type Holds { fields: List<FieldHolds> }
pub type FieldHolds { causes: List<Cause?> }

pub const no_holds = Holds { fields: [] }
pub const no_field_holds = FieldHolds { causes: [] }

pub fn Holds.new(take fields: List<FieldHolds>) -> Holds { Holds { fields } }

pub fn Holds.in_field(self, index: Size) -> read FieldHolds {
  @fields.get(index) else no_field_holds
}

pub fn Holds.add(edit self, field: Size, word: Size, cause: Cause) {
  @fields.grow_to(field + 1, no_field_holds)
  @fields[field].hold(word, word + 1, cause)
}

// Holds the words from the index start up to end. That makes no difference to ordinary text.
pub fn FieldHolds.hold(edit self, start: Size, end: Size, cause: Cause) {
  @causes.grow_to(end, none)
  @causes[start..end].fill(cause)
}

// Lets go of words that were held.
pub fn FieldHolds.release(edit self, start: Size, end: Size) { @causes[start..end].fill(none) }

pub fn FieldHolds.has(self, word: Size) -> Bool { @causes.get(word) is some(some(_)) }

// Leaves each held mark. One that's left anyway keeps its own cause, unless it's held for depending
// on others.
pub inline fn FieldHolds.applied_to(self, take sources: List<Source>) -> List<Source> {
  claim result.size == (old sources).size and every i, source in old sources {
    result[i] == source or (source is not :itself and result[i] is :unfilled(_))
  }

  for i, held in @causes {
    cause = held else continue
    if sources[i] is :words(_, _) or (sources[i].is_left() and cause is :marks_above(_)) {
      sources[i] = :unfilled(cause)
    }
  }

  sources
}
