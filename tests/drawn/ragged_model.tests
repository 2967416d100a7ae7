// Compares field marks with a model of a list that's in no columns, and has the same gap between
// all of its fields.
import ditto { Blanks, Mark, Notation, add_marks, expand }

table Cell | text: Str {
  mark     | "do."
  tiny     | "4"
  short    | "Ely"
  medium   | "Leeds"
  long     | "Kings Lynn"
}

// A list's cells, whatever the gaps between them.
fn cells_of(list: Str) -> List<List<Text>> {
  list.replace("\t", "  ").lines().map(line => {
    line.split_text("  ").filter(cell => not cell.is_blank()).map(cell => copy cell.trim())
  })
}

test "each mark in a ragged list is the field above with the same number" (rows: List<[Cell; 3]>) {
  gap = each("  ", "   ", "    ", "\t")
  var full: List<List<Text>> = [["Al", "York", "master baker"]]
  var list = each("", "\u{feff}") + full[0].join(gap)
  for cells in rows {
    above = full[full.size - 1]
    full.push(List.filled_by(3, i => if cells[i] is :mark { above[i] } else { copy cells[i].text }))
    list.add("\n{cells.map(cell => copy cell.text).join(gap)}")
  }

  // No field is missing, so it can't matter whether blanks repeat.
  notation =
    Notation([Mark.field("do.")], :aligned, each(Blanks.stay_blank, :repeat_leading, :repeat_all))
  expanded = expand(list, notation) catch unclear {
    // Narrow fields with such wide gaps can look just like columns with a blank among them.
    expect gap == "    " and notation.blanks is :repeat_all
    expect unclear.marks[0].reason is :count_and_column_disagree
    return
  }

  expect cells_of(expanded.trim_prefix("\u{feff}")) == full

  in_full = full.map(cells => cells.join(gap)).join("\n")
  expect expand(add_marks(in_full, notation), notation) == in_full
}
