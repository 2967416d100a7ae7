// Says why a mark was left as it is. A user is told the reason, and the cause is traced to one.

// Why a mark has no clear source.
pub table Reason            | explanation: Str {
  first_on_page             | "is in the first entry on its page"
  nothing_above             | "has nothing above it"
  not_lined_up              | "doesn't line up with any one word or field above"
  count_and_column_disagree | "means one thing by counting and another by its column"
  phrase_has_no_end         | "stands for a phrase that has no clear end"
  would_change_fields       | "would change how its line splits into fields"
  in_turnover               | "is in a turnover"
}

// Indexes among an entry's unfilled marks. A mark that needed none would be listed under none.
pub type Needed = List<Size> where not it.is_empty()

// Why a mark can't be filled in.
pub type Cause =
  | unclear(Reason)
  | marks_above(Needed)  // It depends on these unfilled marks of the entry above.
  | earlier_mark(Size)   // It depends on this unfilled mark of its own entry.
