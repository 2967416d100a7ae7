// What a user declares about a list.
import unicode

import ./lines { parts_words }
import ./marks { Mark, recognize }

pub const form_feed = "\u{c}"

pub type PageLength = Int where it >= 1

// A number of columns.
pub type Indent = Int where it >= 1

// How a line is divided into fields.
pub type Fields =
  | whole_line          // The line is one field.
  | separated_by(Text)  // This text is between fields. There's no quoting.
  | aligned             // A tab, or two or more spaces, is between fields.

// The first field is number 1.
pub type FieldNumber = Int where it >= 1

// Which blank fields mean "the same as above".
pub type Blanks =
  | stay_blank
  | repeat_leading  // Those before a line's first text.
  | repeat_in(List<FieldNumber>)
  | repeat_all

// How a list is written. The same notation serves for adding marks and for expanding them.
pub type Notation {
  pub readonly marks: List<Mark>,
  pub readonly fields: Fields,
  pub readonly blanks: Blanks,
  pub readonly lines_per_page: PageLength?,
  pub readonly head_lines: Size,
  pub readonly foot_lines: Size,
  pub readonly ruling: Text,
  pub readonly headings: Set<Text>,
  pub readonly turnover_indent: Indent?,
  pub readonly runs_on: Bool,  // Whether marks look past page breaks.
}
  claim @turnover_indent is none or @fields is not :separated_by(_)

// With any of these declarations, marks would be missed or misread in silence.
pub type NotationError =
  | mark_is_not_one_word(Text)
  | mark_contains_separator(Text)
  | bad_separator
  | field_numbers_need_separator
  | mark_is_ruling(Text)
  | mark_is_heading(Text)
  | turnovers_with_separator
  | turnovers_with_repeating_blanks

pub NotationError is Shown {
  fn text(self) -> Text {
    match self {
      :mark_is_not_one_word(mark) => "the mark '{mark}' is blank or has a space in it"
      :mark_contains_separator(mark) => "the mark '{mark}' would be split by the field separator"
      :bad_separator => "the field separator is empty or has a line or page break in it"
      :field_numbers_need_separator => "fields can be numbered only if they have a separator"
      :mark_is_ruling(mark) => "the mark '{mark}' would be a ruled line if it stood alone"
      :mark_is_heading(mark) => "the mark '{mark}' would be a heading if it stood alone"
      :turnovers_with_separator => "a list with turnovers can't have separated fields"
      :turnovers_with_repeating_blanks => "a list with turnovers can't have blanks that repeat"
    }
  }
}

pub fn Notation.new(
  marks: [Mark],
  take fields: Fields = :whole_line,
  take blanks: Blanks = :stay_blank,
  lines_per_page: PageLength? = none,
  head_lines: Size = 0,
  foot_lines: Size = 0,
  ruling: Str = "",
  headings: [Text] = [],
  turnover_indent: Indent? = none,
  runs_on: Bool = false,
) -> Notation fails NotationError {
  for mark in marks {
    if mark.text.is_blank() or mark.text.chars.any(c => c.is_space()) {
      fail :mark_is_not_one_word(mark.text)
    }
  }

  if fields is :separated_by(separator) {
    if separator.is_empty() or separator.has('\n') or separator.contains(form_feed) {
      fail :bad_separator
    }

    if marks.first_where(mark => is_split_by(mark, separator)) is some(mark) {
      fail :mark_contains_separator(mark.text)
    }
  }

  // Without separators, one blank would change the numbers of the fields after it.
  if blanks is :repeat_in(_) and fields is not :separated_by(_) {
    fail :field_numbers_need_separator
  }

  if turnover_indent is not none {
    if fields is :separated_by(_) { fail :turnovers_with_separator }
    if blanks is not :stay_blank { fail :turnovers_with_repeating_blanks }
  }

  if marks.first_where(mark => is_ruled(mark.text, ruling)) is some(mark) {
    fail :mark_is_ruling(mark.text)
  }

  trimmed = headings.map(heading => copy without_margins(heading))
  if trimmed.first_where(heading => recognize(heading, :alone, marks) is not none) is some(mark) {
    fail :mark_is_heading(mark)
  }

  Notation {
    marks,
    fields,
    blanks,
    lines_per_page,
    head_lines,
    foot_lines,
    ruling,
    headings: Set.of(trimmed),
    turnover_indent,
    runs_on,
  }
}

// Whether a line that isn't blank is ruled or is a heading.
pub fn Notation.passes_over(self, line: Str) -> Bool {
  (not @ruling.is_empty() and is_ruled(line, @ruling))
    or (not @headings.is_empty() and @headings.has(without_margins(line)))
}

fn is_ruled(line: Str, ruling: Str) -> Bool {
  line.chars.all(c => parts_words(c) or ruling.chars.has(c))
}

fn without_margins(line: Str) -> Str {
  (_, rest) = unicode.split_prefix_where(line, parts_words)
  unicode.split_suffix_where(rest, parts_words).0
}

// Among other words, a mark has spaces beside it, and so `,, Smith` has the separator ", ".
fn is_split_by(mark: Mark, separator: Str) -> Bool {
  if separator.is_blank() { return mark.text.contains(separator) }
  spaced = match mark.meaning {
    :word => " {mark.text} "
    :phrase(_) => "{mark.text} "
    :field => copy mark.text
  }

  spaced.contains(separator)
}

// Whether a page begins this many lines after a form feed, or after the start of the list.
pub fn Notation.starts_page(self, row: Int) -> Bool {
  row == 0 or (@lines_per_page is some(length) and row % length == 0)
}

// Whether the entries before this row are out of reach of its marks, and of those below it.
pub fn Notation.starts_afresh(self, row: Int) -> Bool { not @runs_on and @starts_page(row) }
