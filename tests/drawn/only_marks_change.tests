// Compares untidy lists with their expansions, word by word. It has its own reader, so that a slip
// in the package's can't hide.
import ditto { Blanks, Fields, Mark, Notation, Occurrence, expand_partly }
import random
import unicode

import ./untidy { mark_texts, untidy_list }

// A word, with the whitespace before it. Each field ends with one that has no text.
data Token { space: Text, text: Text, line: Int, column: Int }

data Entry { fields: List<List<Token>>, ending: Text }

// Aligned fields aren't split, since padding may move their gaps.
fn entries_of(list: Str, is_separated: Bool) -> List<Entry> {
  var entries = List<Entry>(), fields = List<List<Token>>(), field = List<Token>()
  var line = 1, column = 1, token = Token { space: "", text: "", line, column }
  for c in "{list}\n".chars {
    ends_field = c is '\n' | '\u{c}' or (c == '|' and is_separated)
    if (ends_field or c.is_space()) and token.text != "" {
      field.push(token)
      token = Token { space: "", text: "", line, column }
    }

    if ends_field {
      fields.push(field + [token])
      field = []
      if c != '|' {
        entries.push(Entry { fields: replace(edit fields, []), ending: "{c}" })
      }
    } else if c.is_space() {
      token.space.push_char(c)
    } else {
      if token.text == "" { token.column = column }
      token.text.push_char(c)
    }

    column += if c == '\t' { 8 - (column - 1) % 8 } else { unicode.display_width("{c}") }
    if c == '\n' { (line, column) = (line + 1, 1) }
    if ends_field { token = Token { space: "", text: "", line, column } }
  }

  entries
}

const marks: List<Mark> = [Mark.word(`"`), Mark.field("do."), Mark.phrase("—")]

type Role = text | word_mark | field_mark | phrase_mark

fn roles_of(tokens: [Token], is_aligned: Bool) -> List<Role> {
  var roles = List<Role>()
  for i, token in tokens {
    is_first = i == 0 or (is_aligned and is_gap(token.space))
    is_last = i + 2 >= tokens.size or (is_aligned and is_gap(tokens[i + 1].space))
    roles.push(match token.text.trim_suffix(",") {
      `"` => :word_mark
      "do." if is_first and is_last => :field_mark
      "—" if is_first or roles[i - 1] is :phrase_mark => :phrase_mark
      else => :text
    })
  }

  roles
}

fn is_gap(space: Str) -> Bool { space.has('\t') or space.replace("\r", "").char_count() >= 2 }

// A run of spaces may change its length, though one space between words isn't padding. A gap before
// an aligned word may also lose its other characters.
fn is_repadded(given: Token, written: Token, is_first: Bool, is_aligned: Bool) -> Bool {
  if given.space == written.space { return true }
  if is_aligned and is_gap(given.space) and given.text != "" {
    return written.space.chars.all(c => c == ' ' or given.space.contains("{c}"))
  }

  (given.space + written.space).bytes.all(byte => byte == ' ')
    and (is_first or given.space.size >= 2)
}

// One field as it was given and as it was expanded, under the expanded words above.
data Comparison {
  given: List<Token>,
  roles: List<Role>,
  written: List<Token>,
  above: List<Text>,
  is_aligned: Bool,
}

// Whether the given tokens from i on account for the written ones from at on.
fn Comparison.matches(self, i: Size, at: Size, reported: Set<Occurrence>) -> Bool {
  token = @given.get(i) else return at == @written.size
  if at >= @written.size or not is_repadded(token, @written[at], i == 0, @is_aligned) {
    return false
  }

  if @roles[i] is :text or reported.has(place(token)) {
    return @written[at].text == token.text and @matches(i + 1, at + 1, reported)
  }

  any end in at + 1..@written.size {
    @is_source(i, @written[at..end].map(word => word.text)) and @matches(i + 1, end, reported)
  }
}

// Whether the mark at index i could stand for these words.
fn Comparison.is_source(self, i: Size, words: [Text]) -> Bool {
  any start in 0..=@above.size - words.size {
    var source = copy @above[start..start + words.size]
    edit last = source[source.size - 1]
    if @given[i].text.ends_with(",") { last = "{last.trim_suffix(",")}," }

    source == words and match @roles[i] {
      :word_mark => words.size == 1
      :field_mark => @is_aligned or words.size == @above.size
      else => @is_aligned or i > 0 or start == 0
    }
  }
}

fn place(token: Token) -> Occurrence {
  Occurrence { text: token.text, line: token.line, column: token.column }
}

fn words_of(field: [Token]) -> List<Text> { field[..field.size - 1].map(token => token.text) }

fn spelled(field: [Token]) -> Text { field.map(token => token.space + token.text).join("") }

fn is_declared(blanks: Blanks, fields: [List<Token>], i: Size) -> Bool {
  match blanks {
    :stay_blank => false
    :repeat_leading => fields[..i].all(field => words_of(field).is_empty())
    :repeat_in(numbers) => numbers.has(i + 1)
    :repeat_all => true
  }
}

const styles: List<(Fields, Blanks)> = [
  (:whole_line, :stay_blank),
  (:aligned, :stay_blank),
  (:separated_by("|"), :stay_blank),
  (:separated_by("|"), :repeat_leading),
  (:separated_by("|"), :repeat_in([2])),
  (:separated_by("|"), :repeat_all),
]

test "expanding changes only marks and padding, and reports just the marks that it leaves" (
  seed: Int,
) {
  var rng = random.new(seed)
  (layout, blanks) = each(styles)
  (is_separated, is_aligned) = (layout is :separated_by(_), layout is :aligned)
  names: List<Text> = ["a", "Ely", "Ely,", "Leeds,", "Jonathan", "東京", "2\""]
  list = untidy_list(edit rng, names + mark_texts + if is_separated { ["|", " "] } else { [] })
  expansion = expand_partly(list, Notation(marks, layout, blanks))
  reported = Set.of(expansion.unclear.flat_map(unclear => unclear.dependents + [unclear.mark]))

  (entries, expanded) = (entries_of(list, is_separated), entries_of(expansion.text, is_separated))
  expect expanded.map(entry => (entry.fields.size, entry.ending))
    == entries.map(entry => (entry.fields.size, entry.ending))

  var entry_above = List<List<Text>>(), found = Set<Occurrence>()
  for row, entry in entries {
    for i, given in entry.fields {
      (written, roles) = (expanded[row].fields[i], roles_of(given, is_aligned))
      above: List<Text> = entry_above.get(i) else []
      for at, token in given {
        if roles[at] is not :text { found.add(place(token)) }
      }

      if words_of(given).is_empty() and is_declared(blanks, entry.fields, i) {
        found.add(place(given[0]))
        expect words_of(written).is_empty() or words_of(written) == above
      } else if roles.all(role => role is :text) {
        expect spelled(written) == spelled(given)
      } else {
        expect Comparison { given, roles, written, above, is_aligned }.matches(0, 0, reported)
      }
    }

    is_entry = entry.fields.size > 1 or entry.fields[0].size > 1
    if is_entry { entry_above = expanded[row].fields.map(words_of) }
    if entry.ending == "\u{c}" { entry_above = [] }
  }

  expect found.has_all(reported)
}
