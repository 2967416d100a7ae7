// Marks tables of known cells as a clerk would, so it knows each whole entry without reading it.
import ditto { Blanks, Mark, Notation, whole_entries }
import random { Rng }

const words: List<Text> = ["Al", "Ely", "Kings", "labourer"]
const marks: List<Mark> = [Mark.word(`"`), Mark.field("do.")]

// A cell as it's printed, and in full. The latter is empty for a blank that doesn't repeat.
data Cell { given: Text, full: Text }

fn new_word(edit rng: Rng) -> Text { words[rng.below(words.size)] }

fn cell_in_full(edit rng: Rng) -> Cell {
  text = List.filled_by(1 + rng.below(3), _ => new_word(edit rng)).join(" ")
  Cell { given: text, full: text }
}

// A word is repeated only where counting and columns give the same one above. Its mark is padded to
// its width.
fn cell_with_word_marks(edit rng: Rng, above: Str, is_centered: Bool) -> Cell {
  var given = "", full = ""
  for i in 0..1 + rng.below(3) {
    is_beneath = full.size < above.size and " {above}"[full.size] == ' '
    is_mark = is_beneath and above[..full.size].count(" ") == i and rng.below(3) > 0
    word = if is_mark { copy above[full.size..].cut(' ').0 } else { new_word(edit rng) }
    mark = " ".repeat(if is_centered { (word.size - 1) / 2 } else { 0 }) + `"`
    given.add((if is_mark { mark } else { word }).pad_end(word.size + 1))
    full.add("{word} ")

    // Padded text past the end of the field above is read as another field.
    if is_mark and full.size > above.size { break }
  }

  Cell { given: given.trim_end(), full: full.trim_end() }
}

fn cell_under(edit rng: Rng, above: Str, blanks: Blanks, is_centered: Bool) -> Cell {
  match rng.below(6) {
    0 if above != "" => Cell { given: "do.", full: above }
    1 => Cell { given: "", full: if blanks is :repeat_all { above } else { "" } }
    2 => cell_in_full(edit rng)
    else => cell_with_word_marks(edit rng, above, is_centered)
  }
}

// Each row begins with its number, so that none is empty.
fn printed(row: Size, cells: [Cell], widths: [Int]) -> Text {
  padded = List.filled_by(cells.size, i => cells[i].given.pad_end(widths[i]))
  "{row}  {padded.join("")}".trim_end()
}

// Checks each entry in which nothing is reported, and each field mark that's filled in.
fn check_entries(rows: [List<Cell>], widths: [Int], notation: Notation) {
  list = List.filled_by(rows.size, row => printed(row, rows[row], widths)).join("\n")
  whole = whole_entries(list, notation)
  left = whole.unclear.flat_map(unclear => unclear.dependents + [unclear.mark])
  for row, cells in rows {
    fields = whole.entries[row].fields[1..]
    if left.all(mark => mark.line != row + 1) {
      expect fields == cells.map(cell => cell.full).filter(text => text != "")
    }

    for i, cell in cells {
      is_left = left.any(mark => mark.line == row + 1 and mark.column == 4 + widths[..i].sum())
      if cell.given == "do." and not is_left { expect fields.has(cell.full) }
    }
  }
}

test "with its first line gone, a table's entries are right or reported" (seed: Int) {
  var rng = random.new(seed)
  (blanks, is_centered) = (each(Blanks.stay_blank, :repeat_all), each(false, true))
  lost = List.filled_by(2, _ => cell_in_full(edit rng))
  var rows: List<List<Cell>> = [
    lost.map(cell => cell_with_word_marks(edit rng, cell.full, is_centered)),
  ]
  for row in 0..4 {
    rows.push(rows[row].map(cell => cell_under(edit rng, cell.full, blanks, is_centered)))
  }

  check_entries(rows, [40, 40], Notation(marks, :aligned, blanks))
}

// Tries one table with each of several gaps, some of which are just as wide as a mark's padding.
fn check_narrow_table(edit rng: Rng, blanks: Blanks, is_centered: Bool) {
  var rows: List<List<Cell>> = [List.filled_by(2, _ => cell_in_full(edit rng))]

  // By README.md's limits, some reported lines have no repeating blanks, nor any below them.
  depth = if blanks is :repeat_all { 1 } else { 3 }
  for row in 0..depth {
    rows.push(rows[row].map(cell => cell_under(edit rng, cell.full, blanks, is_centered)))
  }

  widest = rows.map(cells => max(cells[0].given.size, cells[0].full.size)).max() else 0
  for gap in 2..=6 {
    check_entries(rows, [widest + gap, 0], Notation(marks, :aligned, blanks))
  }
}

test "however wide its columns are, a table's entries are right or reported" (seed: Int) {
  var rng = random.new(seed)
  (blanks, is_centered) = (each(Blanks.stay_blank, :repeat_all), each(false, true))
  for _ in 0..10 { check_narrow_table(edit rng, blanks, is_centered) }
}
