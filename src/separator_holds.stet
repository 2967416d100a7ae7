// Finds the marks and blanks to hold, in a line that would split into other fields if they were all
// filled in. There's no quoting, so words and padding may spell the separator, or move one.
import ./filling { filled_alone }
import ./holds { FieldHolds, Holds, no_field_holds }
import ./lines { Field, print, splits_into }
import ./matches { Match }
import ./notation { Fields }
import ./reasons { Cause }

const changes_fields = Cause.unclear(:would_change_fields)

// Splitting starts afresh after each separator, so each field can be tried by itself.
pub fn separator_holds(fields: [Field], matches: [Match], above: [Field], separator: Str) -> Holds {
  layout = Fields.separated_by(separator)
  Holds(List.filled_by(fields.size, i => fewest_held(fields[i].words.size, holds => {
    var trial = filled_alone(fields[i], matches[i], above, holds)

    // The field's end may also run into the separator after it.
    if i + 1 < fields.size { trial.push(Field {}) }
    splits_into(print(trial, layout), separator, trial)
  })))
}

// Starts with every word held, which leaves a field as it was given, and lets go of each that it
// safely can, from left to right. It tries whole runs, since a trial takes as long as the field is.
fn fewest_held(size: Size, is_safe: fn(FieldHolds) -> Bool) -> FieldHolds {
  var holds = no_field_holds, runs: List<(Size, Size)> = [(0, size)]
  holds.hold(0, size, changes_fields)
  while runs.pop() is some((start, end)) {
    holds.release(start, end)
    if is_safe(holds) { continue }
    holds.hold(start, end, changes_fields)
    middle = Size((start + end) / 2)
    if middle > start { runs.extend([(middle, end), (start, middle)]) }
  }

  holds
}
