// What a user declares about a list.
import ./marks { Mark }

pub const form_feed = "\u{c}"

pub type PageLength = Int where it >= 1

// How a line is divided into fields.
pub type Fields =
  | whole_line          // The line is one field.
  | separated_by(Text)  // This text is between fields. There's no quoting.
  | aligned             // A tab, or two or more spaces, is between fields.

// The first field is number 1.
pub type FieldNumber = Int where it >= 1

// Which blank fields mean "the same as above".
pub type Blanks =
  | stay_blank
  | repeat_leading  // Those before a line's first text.
  | repeat_in(List<FieldNumber>)
  | repeat_all

// How a list is written. The same notation serves for adding marks and for expanding them.
pub type Notation {
  pub readonly marks: List<Mark>,
  pub readonly fields: Fields,
  pub readonly blanks: Blanks,
  pub readonly lines_per_page: PageLength?,
}

// With any of these declarations, marks would be missed or misread in silence.
pub type NotationError =
  | mark_is_not_one_word(Text)
  | mark_contains_separator(Text)
  | bad_separator
  | field_numbers_need_separator

pub NotationError is Shown {
  fn text(self) -> Text {
    match self {
      :mark_is_not_one_word(mark) => "the mark '{mark}' is blank or has a space in it"
      :mark_contains_separator(mark) => "the mark '{mark}' would be split by the field separator"
      :bad_separator => "the field separator is empty or has a line or page break in it"
      :field_numbers_need_separator => "fields can be numbered only if they have a separator"
    }
  }
}

pub fn Notation.new(
  marks: [Mark],
  take fields: Fields = :whole_line,
  take blanks: Blanks = :stay_blank,
  lines_per_page: PageLength? = none,
) -> Notation fails NotationError {
  for mark in marks {
    if mark.text.is_blank() or mark.text.chars.any(c => c.is_space()) {
      fail :mark_is_not_one_word(mark.text)
    }
  }

  if fields is :separated_by(separator) {
    if separator.is_empty() or separator.has('\n') or separator.contains(form_feed) {
      fail :bad_separator
    }

    if marks.first_where(mark => is_split_by(mark, separator)) is some(mark) {
      fail :mark_contains_separator(mark.text)
    }
  }

  // Without separators, one blank would change the numbers of the fields after it.
  if blanks is :repeat_in(_) and fields is not :separated_by(_) {
    fail :field_numbers_need_separator
  }

  Notation { marks, fields, blanks, lines_per_page }
}

// Among other words, a mark has spaces beside it, and so `,, Smith` has the separator ", ".
fn is_split_by(mark: Mark, separator: Str) -> Bool {
  if separator.is_blank() { return mark.text.contains(separator) }
  spaced = match mark.meaning {
    :word => " {mark.text} "
    :phrase(_) => "{mark.text} "
    :field => copy mark.text
  }

  spaced.contains(separator)
}

// Whether a page begins this many lines after a form feed, or after the start of the list.
pub fn Notation.starts_page(self, row: Int) -> Bool {
  row == 0 or (@lines_per_page is some(length) and row % length == 0)
}
