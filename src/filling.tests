import ./marks { Mark }
import ./notation { Fields }

// Fills in each line from the one before, and returns the last.
fn filled(entries: [Str], fields: Fields = :whole_line) -> Text {
  marks = Notation([Mark.word(`"`), Mark.field("do.")], fields)
  var entry = Entry {}
  for line in entries { entry = fill(line, entry, marks) }
  entry.text
}

test "a word mark becomes one word, and a field mark a whole field" {
  expect filled(["Ann Smith|New  York", `Jonathan "|do.`], :separated_by("|"))
    == "Jonathan Smith|New  York"
}

test "a word takes the place of its mark's padding" {
  above = `Robert Smith of Leeds   12`
  below = `  "      "   of York    14`
  expect filled([above, below]) == "Robert Smith of York    14"
}

test "columns stay in line whether the mark is shorter or longer than its source" {
  above = "Kings Cross  4    09:00"
  below = "    do.      do.  09:30"
  expect filled([above, below], :aligned) == "Kings Cross  4    09:30"
  expect filled(["| Leeds | 4   |", "|  do.  | do. |"], :separated_by("|")) == "| Leeds | 4 |"
}

test "a word mark's padding doesn't split an aligned field" {
  above = `Robert Smith   12`
  below = `Mary     "     14`
  expect filled([above, below], :aligned) == "Mary Smith     14"
}

test "fields stay apart when there's no room" {
  expect filled(["Kings Cross  4", "do.  5"], :aligned) == "Kings Cross  5"
}

test "marks in a column needn't be exactly under each other" {
  first = `Mary Ann Smith`
  second = `Jo       "`
  third = `Al Bert      "`
  expect filled([first, second, third]) == "Al Bert  Smith"
}

test "columns are those of the line above as it was given, and not as it was filled in" {
  first = `Montgomery Ann Leeds`
  second = `" Elizabeth York`
  third = `Jo           "`
  expect filled([first, second, third]) == "Jo          York"
}

test "a mark's own punctuation replaces that of its source" {
  expect filled(["Smith, Co. Leeds; x", `"; ", "; y`]) == "Smith; Co., Leeds; y"
}

test "a mark with no source stays, and the others are filled in" {
  expect filled(["Ann||Leeds", "do.|do.|do."], :separated_by("|")) == "Ann|do.|Leeds"
}

test "words aren't counted against a field that's still unknown" {
  expect filled(["do.", `"`]) == `"`
}

test "a mark after a gap is a field of its own if the line above is spaced alike" {
  expect filled(["Jonathan Smith  Leeds", `Al  "`], :aligned) == "Al  Leeds"
}

test "a filled word doesn't take over the column of the next word on its line" {
  expect filled(["Ely", `" Al`, `  "`]) == "  Al"
}

test "a mark that's wider than its source is moved to the source's column" {
  expect filled([" A", "do."]) == " A"
}

test "a field keeps one space before its separator when there's no room" {
  expect filled(["Kings Cross |x", "do.  |y"], :separated_by("|")) == "Kings Cross |y"
}

test "a mark's punctuation replaces a colon too" {
  expect filled(["Leeds: x", `", y`]) == "Leeds, y"
}

test "a word has one span on the given page, and another once its line is filled in" {
  quotes = Notation([Mark.word(`"`)])
  words =
    fill(`Jo     " Jr`, fill("Mary Smith baker", Entry {}, quotes), quotes).fields[0].words[1..]
  expect words.map(word => (word.span.start, word.span.end)) == [(5, 9), (9, 11)]
  expect words.map(word => (word.filled_span.start, word.filled_span.end)) == [(5, 10), (11, 13)]
  expect words.map(word => word.as_read.line_column) == [7, 9]
}
