// Turns each blank field that was declared to repeat into a field mark with no text, so that it's
// filled in or reported as any other mark is.
import ./arrangement { Arrangement }
import ./columns { overhead }
import ./lines { AsRead, Field, Word, has_mark, with_gaps }
import ./marks { Ditto }
import ./notation { Blanks, Notation }

pub fn mark_blanks(edit fields: List<Field>, above: [Field], notation: Notation) {
  claim if notation.blanks is :stay_blank { fields == old fields }
  claim fields == old fields or has_mark(fields)
  claim if notation.fields is not :aligned {
    marks_declared_blanks(old fields, fields, notation.blanks)
  }

  if notation.blanks is :stay_blank or above.is_empty() { return }
  if notation.fields is :aligned {
    mark_missing_columns(edit fields, above, notation)
  } else {
    mark_empty_fields(edit fields, above, notation.blanks)
  }
}

// Whether the field with this index is blank, and the user declared that it repeats.
pub spec fn is_declared_blank(fields: [Field], index: Int, blanks: Blanks) -> Bool {
  fields.get(index) is some(field) and field.words.is_empty() and match blanks {
    :stay_blank => false
    :repeat_leading => every i in 0..index { fields[i].words.is_empty() }
    :repeat_in(numbers) => any number in numbers { number == index + 1 }
    :repeat_all => true
  }
}

// Whether marked differs from fields only in their declared blanks.
pub spec fn marks_declared_blanks(fields: [Field], marked: [Field], blanks: Blanks) -> Bool {
  marked.size == fields.size and every i in 0..fields.size {
    marked[i] == fields[i]
      or (is_declared_blank(fields, i, blanks) and is_blank_mark(marked[i], fields[i]))
  }
}

pub spec fn is_blank_mark(marked: Field, blank: Field) -> Bool {
  marked.trailing == blank.trailing
    and marked.words is [word]
    and word.space.is_empty()
    and word.text.is_empty()
    and word.ditto is some(ditto)
    and ditto.meaning is :field
    and ditto.suffix.is_empty()
}

// A field is leading if all before it are blank too.
pub fn repeats(blanks: Blanks, index: Size, is_leading: Bool) -> Bool {
  match blanks {
    :stay_blank => false
    :repeat_leading => is_leading
    :repeat_in(numbers) => numbers.has(index + 1)
    :repeat_all => true
  }
}

fn mark_empty_fields(edit fields: [Field], above: [Field], blanks: Blanks) {
  claim marks_declared_blanks(old fields, fields, blanks)

  var is_leading = true
  for i, edit field in fields {
    invariant is_leading == every earlier in 0..i { (old fields)[earlier].words.is_empty() }

    if not field.words.is_empty() {
      is_leading = false
    } else if repeats(blanks, i, is_leading) and i < above.size and not above[i].words.is_empty() {
      field.words = [blank_mark(above[i], field.origin)]
    }
  }
}

// Among aligned columns, a blank field is a field above that has clear space beneath it.
fn mark_missing_columns(edit fields: List<Field>, above: [Field], notation: Notation) {
  claim fields == old fields or has_mark(fields)

  arrangement = Arrangement(fields, above, notation.marks)
  spans = fields.map(field => field.span())
  var missing = List<Field>()
  for i, source in above {
    if not arrangement.may_lack(source) { continue }
    span = source.span()
    is_clear = overhead(with_gaps(span), spans) is :nothing
    if is_clear and repeats(notation.blanks, i, span.end <= spans[0].start) {
      missing.push(Field { words: [blank_mark(source, span.start)] })
    }
  }

  if missing.is_empty() { return }
  trailing = replace(edit fields[fields.size - 1].trailing, "")
  line_end = fields[fields.size - 1].end
  fields.append(missing)
  fields.sort_by(field => field.span().start)

  // The whitespace at the end of the line goes with whichever field is now last.
  edit last = fields[fields.size - 1]
  (last.trailing, last.end) = (trailing, line_end)
}

fn blank_mark(source: Field, line_column: Int) -> Word {
  ditto = Ditto { meaning: :field, suffix: "" }
  as_read = AsRead { line_column }
  Word { space: "", text: "", span: source.span(), as_read, ditto, was_blank: true }
}
