import ./lines { parse }
import ./marks { Mark }
import ./notation { Fields }

// The matches of just the marks in line.
fn word_matches(above: Str, line: Str) -> List<Match> {
  quotes = Notation([Mark.word(`"`)])
  words = parse(line, quotes)[0].words
  var matches = List<Match>()
  for i, found in match_words(words, parse(above, quotes)[0].words) {
    if words[i].is_mark() { matches.push(found) }
  }

  matches
}

fn field_matches(above: Str, line: Str, layout: Fields = :aligned) -> List<Match> {
  plain = Notation([], layout)
  match_fields(parse(line, plain), parse(above, plain), plain)
}

test "words are counted when there are as many as above" {
  expect word_matches("Ann Smith baker Leeds", `Jonathan " " York`) == [:found(1), :found(2)]
}

test "leading marks are counted even when the rest differs in length" {
  expect word_matches("Jonathan Smith master baker", `" " miller`) == [:found(0), :found(1)]
}

test "columns decide where counting fails" {
  above = `Mary Ann Smith of Leeds`
  below = `John       "        "`
  expect word_matches(above, below) == [:found(2), :found(4)]
}

test "a mark under a space has no source" {
  above = `Mary Ann Smith   Leeds`
  below = `John       "   "`
  expect word_matches(above, below) == [:found(2), :unclear(:nothing_above)]
}

test "a mark that was placed under one word, and counts as another, is unclear" {
  above = `Mary Ann Smith   Leeds`
  below = `John       "     New York`
  expect word_matches(above, below) == [:unclear(:count_and_column_disagree)]
}

test "a mark that falls under a word by chance isn't believed" {
  above = `Ann Smith of Leeds`
  below = `Mary Jane Brown " "`
  expect word_matches(above, below) == [:unclear(:not_lined_up), :unclear(:nothing_above)]
}

test "more marks than words above can't be counted" {
  expect word_matches("Jonathan Smith", `" " " baker`).all(found => found is :unclear(_))
}

test "separated fields are always counted" {
  expect field_matches("a|b", "long|x|y", :separated_by("|"))
    == [:found(0), :found(1), :unclear(:nothing_above)]
}

test "aligned fields are matched by column when blanks throw the count off" {
  above = "Mon  09:00         Leeds"
  fewer = "Tue                York"
  other = "Tue         late   York"
  expect field_matches(above, fewer) == [:found(0), :found(2)]
  expect field_matches(above, other) == [:found(0), :unclear(:nothing_above), :found(2)]
}

test "ragged fields are counted" {
  expect field_matches("Jonathan Smith  Leeds", "Al  York") == [:found(0), :found(1)]
}

test "a field that spans two columns doesn't shift the others" {
  above = "Mon  09:00  Leeds         x"
  below = "Tue  no service     late  y"
  expect field_matches(above, below)[2..] == [:unclear(:count_and_column_disagree), :found(3)]
}

test "a word that was counted for one mark isn't also found by column for another" {
  above = `Jonathan Smith of Old Leeds`
  below = `" " Annie "`
  expect word_matches(above, below) == [:found(0), :found(1), :unclear(:not_lined_up)]
}

test "a tab shows that a mark was put in its column" {
  expect word_matches("Al Bert Ed", "Jo\t\" York") == [:unclear(:count_and_column_disagree)]
}

test "a field is in the column above unless a whole gap is between them" {
  expect field_matches("a  1", "b    2") == [:found(0), :found(1)]
  expect field_matches("a  1", "b     2") == [:found(0), :unclear(:nothing_above)]
  expect field_matches("a    1", "b  2") == [:found(0), :found(1)]
  expect field_matches("a     1", "b  2") == [:found(0), :unclear(:nothing_above)]
}
