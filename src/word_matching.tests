import ./lines { parse }
import ./marks { Mark }
import ./notation { Notation }

// The matches of just the marks in line.
fn word_matches(above: Str, line: Str) -> List<Match> {
  quotes = Notation([Mark.word(`"`)])
  words = parse(line, quotes)[0].words
  var matches = List<Match>()
  for i, found in match_words(words, parse(above, quotes)[0].words) {
    if words[i].is_mark() { matches.push(found) }
  }

  matches
}

test "words are counted when there are as many as above" {
  expect word_matches("Ann Smith baker Leeds", `Jonathan " " York`) == [:found(1), :found(2)]
}

test "leading marks are counted even when the rest differs in length" {
  expect word_matches("Jonathan Smith master baker", `" " miller`) == [:found(0), :found(1)]
}

test "columns decide where counting fails" {
  above = `Mary Ann Smith of Leeds`
  below = `John       "        "`
  expect word_matches(above, below) == [:found(2), :found(4)]
}

test "a mark under a space has no source" {
  above = `Mary Ann Smith   Leeds`
  below = `John       "   "`
  expect word_matches(above, below) == [:found(2), :unclear(:nothing_above)]
}

test "a mark that was placed under one word, and counts as another, is unclear" {
  above = `Mary Ann Smith   Leeds`
  below = `John       "     New York`
  expect word_matches(above, below) == [:unclear(:count_and_column_disagree)]
}

test "a mark that falls under a word by chance isn't believed" {
  above = `Ann Smith of Leeds`
  below = `Mary Jane Brown " "`
  expect word_matches(above, below) == [:unclear(:not_lined_up), :unclear(:nothing_above)]
}

test "more marks than words above can't be counted" {
  expect word_matches("Jonathan Smith", `" " " baker`).all(found => found is :unclear(_))
}

test "a word that was counted for one mark isn't also found by column for another" {
  above = `Jonathan Smith of Old Leeds`
  below = `" " Annie "`
  expect word_matches(above, below) == [:found(0), :found(1), :unclear(:not_lined_up)]
}

test "a tab shows that a mark was put in its column" {
  expect word_matches("Al Bert Ed", "Jo\t\" York") == [:unclear(:count_and_column_disagree)]
}
