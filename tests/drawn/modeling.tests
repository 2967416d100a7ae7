// What the plain models share. A model works on cells, words or phrases, and calls none of the
// package's code.
import ditto { Fields, Occurrence, Reason, UnclearMark }

// What a cell, a word or a phrase holds once it's expanded. An unknown one has the unclear marks
// that it goes back to.
pub type Value = known(Text) | unknown(List<Occurrence>)

// The report that a model expects.
pub data Ledger { unclear: List<UnclearMark> = [] }

pub fn Ledger.no_source(edit self, mark: Occurrence, reason: Reason) -> Value {
  @unclear.push(UnclearMark { mark, reason })
  :unknown([mark])
}

// Returns the value of a mark that repeats source.
pub fn Ledger.repeat(edit self, mark: Occurrence, source: Value) -> Value {
  for edit unclear in @unclear {
    if source is :unknown(roots) and roots.has(unclear.mark) { unclear.dependents.push(mark) }
  }

  source
}

// What expanding writes where this text was given.
pub fn Value.or_given(self, given: Str) -> Text {
  if self is :known(text) { text } else { given }
}

// The mark, if it's written next on this line. These lists have no wide characters or tabs.
pub fn occurrence(mark: Str, line_number: Int, line_so_far: Str) -> Occurrence {
  Occurrence { text: mark, line: line_number, column: line_so_far.char_count() + 1 }
}

pub const layouts: List<Fields> = [:whole_line, :separated_by("|"), :aligned]

// A field to put before the one that's modeled. It never repeats the one above.
pub fn numbering(row: Size, fields: Fields) -> Text {
  match fields {
    :whole_line => ""
    :separated_by(separator) => "{row % 10}{separator}"
    :aligned => "{row % 10}  "
  }
}

// The same line on the page, with tabs in its gaps wherever they fit.
pub fn with_tabs(line: Str) -> Text {
  var tabbed = ""
  for start in 0..line.size by 8 {
    stop = line[start..].first_bytes(8)
    is_gap = stop.size == 8 and stop.ends_with("  ")
    tabbed.add(if is_gap { "{stop.trim_end()}\t" } else { copy stop })
  }

  tabbed
}
