// Tries the package's rules on lists made from a few pieces, so that entries often repeat.
import ditto { Blanks, Fields, Mark, Notation, add_marks, expand, expand_partly, whole_entries }
import random { Rng }
import unicode

import ./untidy { mark_texts, untidy_list, words }

const marks: List<Mark> = [
  Mark.word(`"`),
  Mark.field("do."),
  Mark.phrase("—", ",."),
  Mark.field(`"`),
]

fn some_marks(edit rng: Rng) -> List<Mark> { marks.filter(_ => rng.below(4) > 0) }

test "any full list gets marks that restore it exactly" (seed: Int) {
  var rng = random.new(seed)
  list = untidy_list(edit rng, words)
  fields = each(Fields.whole_line, :aligned, :separated_by("|"))
  notation = Notation(some_marks(edit rng), fields, runs_on: each(false, true))
  expect expand(list, notation) == list
  expect expand(add_marks(list, notation), notation) == list
}

test "when blanks repeat, a full list is restored exactly or refused for a blank" (seed: Int) {
  var rng = random.new(seed)
  list = untidy_list(edit rng, words)
  notation = Notation(
    some_marks(edit rng),
    each(Fields.aligned, :separated_by("|")),
    each(Blanks.repeat_leading, :repeat_all),
    runs_on: each(false, true),
  )
  marked = add_marks(list, notation) catch refusal {
    expect refusal.mark.text == ""
    return
  }

  expect expand(marked, notation) == list
}

test "any marks and separator either restore a list, or refuse it at one of its marks" (
  texts: [Text; 5],
  seed: Int,
) {
  var rng = random.new(seed)
  odd_marks: List<Mark> = [
    Mark.word(texts[0]),
    Mark.field(texts[1]),
    Mark.phrase(texts[2], texts[3]),
  ]
  notation = Notation(
    odd_marks,
    each(Fields.aligned, :separated_by(texts[4]), :separated_by("  ")),
  ) catch _ {
    return
  }

  list = untidy_list(edit rng, words + [texts[3], texts[4], "\u{200b}", "e\u{301}"])
  marked = add_marks(list, notation) catch refusal {
    expect odd_marks.any(mark => refusal.mark.text.starts_with(mark.text))
    return
  }

  expect expand(marked, notation) == list
}

test "every mark that's left is reported, on its own line" (seed: Int) {
  var rng = random.new(seed)
  list = untidy_list(edit rng, mark_texts + ["Ely", "Leeds,", "Jonathan"])
  fields = each(Fields.whole_line, :aligned, :separated_by("|"))
  blanks = each(Blanks.stay_blank, :repeat_all)

  // Each text is also a word mark, so it's a mark wherever it's a whole word.
  notation = Notation(marks + [Mark.word("do."), Mark.word("—")], fields, blanks)
  expansion = expand_partly(list, notation)
  reported = Set.of(expansion.unclear.flat_map(unclear => unclear.dependents + [unclear.mark]))
  for row, line in expansion.text.split_text("\n") {
    spaced = if fields is :separated_by(bar) { line.replace(bar, " ") } else { copy line }
    for text in mark_texts {
      expect unicode.words(spaced).count(word => word == text)
        == reported.count(mark => mark.line == row + 1 and mark.text == text)
    }
  }
}

test "expanding puts one word for each word mark, and changes no other word" (seed: Int) {
  var rng = random.new(seed)
  list = untidy_list(edit rng, [`"`, `"`, "a", "Ely", "Jonathan"]).replace("\u{a0}", " ")
  notation = Notation([Mark.word(`"`)], each(Fields.whole_line, :aligned))
  expanded = expand_partly(list, notation).text
  (before, after) = (list.words().list(), expanded.words().list())
  expect before.size == after.size
  expect every i, word in before { word == `"` or word == after[i] }
}

test "when blanks repeat, a list that has nothing to fill in is accepted and restored" (seed: Int) {
  var rng = random.new(seed)
  notation = Notation(
    some_marks(edit rng),
    each(Fields.aligned, :separated_by("|")),
    each(Blanks.repeat_leading, :repeat_all),
    runs_on: each(false, true),
  )

  // Most untidy lists have a blank that would be filled in, so those lines are left out.
  var list = ""
  for line in untidy_list(edit rng, words).split_text("\n") {
    longer = "{list}{" ".repeat(rng.below(3) * rng.below(4))}{line}\n"
    expansion = expand_partly(longer, notation)
    if expansion.text == longer and expansion.unclear.is_empty() { list = longer }
  }

  expect expand(add_marks(list, notation), notation) == list
}

test "in any notation that's accepted, a mark among other words is filled in" {
  text = each(",,", "-", "—", "do.", "|", `"`)
  separator = each(",", ", ", " -", " - ", " — ", ". ", " | ", "\t", "  ")
  (mark, below) = each((Mark.word(text), "Ann {text} Lee"), (Mark.phrase(text), "{text} Lee"))
  notation = Notation([mark], :separated_by(separator)) catch _ {
    expect " {text} ".contains(separator)
    return
  }

  above = if mark.meaning is :word { "Jo Mary Smith" } else { "Mary" }
  expect expand("{above}\n{below}", notation).ends_with(below.replace(text, "Mary"))
}

test "a full list has the same whole entries once it's marked" (seed: Int) {
  var rng = random.new(seed)
  list = untidy_list(edit rng, words)
  fields = each(Fields.whole_line, :aligned, :separated_by("|"))
  notation = Notation(some_marks(edit rng), fields, each(Blanks.stay_blank, :repeat_leading))
  marked = add_marks(list, notation) catch refusal {
    expect refusal.mark.text == "" and notation.blanks is :repeat_leading
    return
  }

  // The full list is read as it stands, since its wider fields may seem to have blanks below them.
  expect whole_entries(marked, notation) == whole_entries(list, Notation([], fields))
}

test "a list that runs on is expanded and reported as if it were all on one page" (seed: Int) {
  var rng = random.new(seed)
  fields = each(Fields.whole_line, :aligned, :separated_by("|"))
  blanks = each(Blanks.stay_blank, :repeat_leading, :repeat_all)
  (declared, length) = (some_marks(edit rng), 1 + rng.below(14))
  (paged, unpaged) =
    (Notation(declared, fields, blanks, length, runs_on: true), Notation(declared, fields, blanks))

  // Each form feed begins a line, so taking it out changes no line number or column.
  list = untidy_list(edit rng, words + mark_texts).replace("\u{c}", "\n\u{c}")
  one_page = list.replace("\u{c}", "")
  (expansion, expected) = (expand_partly(list, paged), expand_partly(one_page, unpaged))
  expect expansion.text.replace("\u{c}", "") == expected.text
  expect expansion.unclear == expected.unclear
  expect whole_entries(list, paged) == whole_entries(one_page, unpaged)
}
