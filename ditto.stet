// Replaces the parts of a list's entries that repeat the entry above with ditto marks or dashes,
// and fills such marks back in.

pub module

import ./proofs/blank_lemmas { expansion_keeps_blanks }
import ./proofs/one_page_lemmas { expansion_runs_on }
import ./specs/blank_fields { keeps_blanks, plain_separator }
import ./specs/dependence { first_lines, is_report_of, leftovers_of }
import ./specs/expansion { is_expansion_of }
import ./specs/full_lists { has_declared_blank, has_marked_entry, pages_open_in_full }
import ./specs/one_page { is_expanded_as_one_page }
import ./specs/page_rules { sections_in }
import ./src/expanding
import ./src/gathering { Gatherer }
import ./src/marking
import ./src/marks
import ./src/notation as notations
import ./src/reasons
import ./src/report

pub type Mark = marks.Mark
pub type Meaning = marks.Meaning
pub type Notation = notations.Notation
pub type Fields = notations.Fields
pub type Blanks = notations.Blanks
pub type FieldNumber = notations.FieldNumber
pub type PageLength = notations.PageLength
pub type Indent = notations.Indent
pub type NotationError = notations.NotationError
pub type Expansion = expanding.Expansion
pub type WholeEntry = gathering.WholeEntry
pub type UnclearMark = report.UnclearMark
pub type Occurrence = report.Occurrence
pub type Reason = reasons.Reason
pub type NotInFull = marking.NotInFull

// A list's entries in order. Any marks that are left in them are named in unclear.
pub data WholeEntries { entries: List<WholeEntry>, unclear: List<UnclearMark> }

// Some marks have no clear source.
pub data Unclear { marks: List<UnclearMark> }

pub Unclear is Shown {
  fn text(self) -> Text { @marks.map(mark => "{mark}").join("; ") }
}

// Fills in every mark of a list. It fails if any mark has no clear source.
pub fn expand(list: Str, notation: Notation) -> Text fails Unclear {
  // It succeeds just when no mark is left, and otherwise gives the whole report.
  claim succeeds
    == every entry in leftovers_of(sections_in(list, notation), notation) { entry.marks.is_empty() }
  claim if fails Unclear { marks } { marks == expand_partly(list, notation).unclear }
  claim if succeeds { result == expand_partly(list, notation).text }

  Expansion { text, unclear } = expand_partly(list, notation)
  if not unclear.is_empty() { fail Unclear { marks: unclear } }
  text
}

// Fills in the marks that have a clear source. The others stay as they are, and are reported.
pub fn expand_partly(list: Str, notation: Notation) -> Expansion {
  // Only marks and padding change, and each mark is either filled in from the entry above or left.
  claim is_expansion_of(result.text, list, notation)

  // If the list runs on, each mark and repeating blank gets just what it would on a single page.
  claim if notation.runs_on { is_expanded_as_one_page(result.text, list, notation) } by {
    expansion_runs_on(result.text, list, notation)
  }

  // A blank field stays blank and in its place, unless it's declared to repeat.
  claim if plain_separator(notation) is some(separator) {
    keeps_blanks(result.text, list, separator, notation)
  } by {
    if plain_separator(notation) is some(byte) {
      expansion_keeps_blanks(result.text, list, notation, byte)
    }
  }

  // Each mark that's left is reported, as unclear or under every unclear mark that it depends on.
  claim is_report_of(result.unclear, leftovers_of(sections_in(list, notation), notation))

  var no_gatherer: Gatherer? = none
  expanding.expand(list, notation, edit no_gatherer)
}

// Returns a list's entries, with their marks filled in and their turnovers joined on. The marks
// that have no clear source stay as they are, and are reported as expand_partly reports them.
pub fn whole_entries(list: Str, notation: Notation) -> WholeEntries {
  spec lines = leftovers_of(sections_in(list, notation), notation)

  // Each line that has text, and isn't passed over or a turnover, starts exactly one entry.
  claim result.entries.map(entry => entry.line) == first_lines(lines)
  claim is_report_of(result.unclear, lines)

  var gatherer: Gatherer? = Gatherer()
  expansion = expanding.expand(list, notation, edit gatherer)
  gathered = gatherer else panic("expanding keeps its gatherer")
  WholeEntries { entries: gathered.entries, unclear: expansion.unclear }
}

// Replaces what each entry repeats with marks, such that expand restores the list exactly. It fails
// if the list already has something that expand would take for a mark.
pub fn add_marks(list: Str, notation: Notation) -> Text fails NotInFull {
  // The first entry on each page is written in full. So are turnovers, and lines that are passed
  // over.
  claim if succeeds { pages_open_in_full(result, list, notation) }

  // A list that has a mark is refused. So may one with a blank that repeats, but no other is.
  spec has_mark = any section in sections_in(list, notation) { has_marked_entry(section, notation) }
  spec has_blank = any section in sections_in(list, notation) {
    has_declared_blank(section, notation)
  }

  claim if has_mark { fails NotInFull } else { succeeds or has_blank }

  marking.add_marks(list, notation)
}
