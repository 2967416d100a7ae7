// Compares field marks with a model of a list that's in no columns, and has the same gap between
// all of its fields.
import ditto { Mark, Notation, expand }

table Cell | text: Str {
  mark     | "do."
  tiny     | "4"
  short    | "Ely"
  medium   | "Leeds"
  long     | "Kings Lynn"
}

// A list's cells, whatever the gaps between them.
fn cells_of(list: Str) -> List<List<Text>> {
  list.replace("\t", "  ").lines().map(line => {
    line.split_text("  ").filter(cell => not cell.is_blank()).map(cell => copy cell.trim())
  })
}

test "each mark in a ragged list is the field above with the same number" (rows: List<[Cell; 3]>) {
  gap = each("  ", "   ", "    ", "\t")
  var full: List<List<Text>> = [["Al", "York", "master baker"]]
  var list = each("", "\u{feff}") + full[0].join(gap)
  for cells in rows {
    above = full[full.size - 1]
    full.push(List.filled_by(3, i => if cells[i] is :mark { above[i] } else { copy cells[i].text }))
    list.add("\n{cells.map(cell => copy cell.text).join(gap)}")
  }

  expanded = expand(list, Notation([Mark.field("do.")], :aligned))
  expect cells_of(expanded.trim_prefix("\u{feff}")) == full
}
