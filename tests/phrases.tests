import ditto { Mark, Notation, Reason, add_marks, expand, expand_partly }

fn index() -> Notation { Notation([Mark.phrase("—"), Mark.word(`"`)]) }

fn bibliography() -> Notation { Notation([Mark.phrase("———", ends_at: ".")]) }

fn reasons(list: Str, notation: Notation) -> List<Reason> {
  expand_partly(list, notation).unclear.map(mark => mark.reason)
}

test "each dash stands for one more leading phrase" {
  expect expand("van Dyke, John Paul, 12\n— — letters, 14\n—, Mary, 15", index())
    == "van Dyke, John Paul, 12\nvan Dyke, John Paul, letters, 14\nvan Dyke, Mary, 15"
}

test "a heading with no punctuation is a phrase, and stays one further down" {
  expect expand("Apples\n— baked, 3\n— stewed, 4", index())
    == "Apples\nApples baked, 3\nApples stewed, 4"

  expect expand("New York\n—, history of", index()) == "New York\nNew York, history of"
}

test "a bibliography's dash stands for the whole name" {
  expect expand("Austen, Jane. Emma.\n———, ed. Letters.\n———. Persuasion.", bibliography())
    == "Austen, Jane. Emma.\nAusten, Jane, ed. Letters.\nAusten, Jane. Persuasion."
}

test "an initial's period ends a phrase only if no word follows it" {
  expect reasons("Fitzgerald, F. Scott. Gatsby.\n———. Tales.", bibliography())
    == [:phrase_has_no_end]
  expect expand("Ode, F. 1990.\n———. 1992.", bibliography()) == "Ode, F. 1990.\nOde, F. 1992."
}

test "columns show where a phrase ends when punctuation doesn't" {
  above = "Great Western Railway time table"
  below = "        —             tickets"
  expect expand("{above}\n{below}", index()) == "{above}\nGreat Western Railway tickets"
  expect reasons("{above}\n— tickets", index()) == [:phrase_has_no_end]
}

test "a phrase is unclear when punctuation and columns disagree" {
  above = "Smith, John, baker"
  below = "—            miller"
  expect reasons("{above}\n{below}", index()) == [:count_and_column_disagree]
}

test "words are counted from the end of the phrase" {
  expect expand("van der Berg, Ann baker\n—, Mary \"", index())
    == "van der Berg, Ann baker\nvan der Berg, Mary baker"
}

test "a dash too many is reported, with the marks after it and below it" {
  expansion = expand_partly("Apples\n— — — red\n— — green\n— pie", index())
  expect expansion.text == "Apples\nApples — — red\nApples — green\nApples pie"
  expect expansion.unclear.map(mark => "{mark}")
    == ["2:3: '—' has nothing above it (needed by 2:5, 3:3)"]
}

test "a mark that its column makes clear doesn't depend on an unknown phrase" {
  above = `—, John    Leeds`
  below = `—, Mary      "`
  expansion = expand_partly("{above}\n{below}", index())
  expect expansion.text == "{above}\n—, Mary    Leeds"
  expect expansion.unclear.map(mark => mark.dependents.size) == [1]
}

test "a phrase may lead any field" {
  expect expand("1|Smith, Ann\n2|—, Bob", Notation([Mark.phrase("—")], :separated_by("|")))
    == "1|Smith, Ann\n2|Smith, Bob"
}

test "marks after a dash under an unclear dash depend on their own sources" {
  expect expand_partly("—, —, \" red\n—, —, \" green", index()).unclear.map(mark => "{mark}") == [
    "1:1: '—,' is in the first entry on its page (needed by 2:1)",
    "1:4: '—,' is in the first entry on its page (needed by 2:4)",
    `1:7: '"' is in the first entry on its page (needed by 2:7)`,
  ]

  expect expand_partly("—, Ann, 3\n—, —, 4", index()).text == "—, Ann, 3\n—, Ann, 4"
}

test "a mark after a phrase of unknown length depends on that phrase, unless its column is clear" {
  above = `", John    Leeds`
  (below, filled, dependents) =
    each((`—, Mary      "`, `—, Mary    Leeds`, 1), (`—, Mary "`, `—, Mary "`, 2))
  expansion = expand_partly("{above}\n{below}", index())
  expect expansion.text == "{above}\n{filled}"
  expect expansion.unclear.map(mark => mark.dependents.size) == [dependents]
}

test "a dash after an unclear one depends on it, and not on an unclear mark in another field" {
  notation = Notation([Mark.phrase("—"), Mark.word(`"`)], :separated_by("|"))
  expect expand_partly("|Apples\n\"|— — — red", notation).unclear.map(mark => "{mark}")
    == [`2:1: '"' has nothing above it`, "2:5: '—' has nothing above it (needed by 2:7)"]
}

test "a dash depends on an unclear mark that may hide the end of its phrase" {
  expect expand_partly("\" John baker\n— miller", index()).unclear.map(mark => "{mark}")
    == [`1:1: '"' is in the first entry on its page (needed by 2:1)`]
}

test "a dash after a phrase of unknown length isn't taken for the word over it" {
  list = "\", Ann Smith, 3\n—, —, 4"
  expansion = expand_partly(list, index())
  expect expansion.text == list
  expect expansion.unclear.map(mark => mark.dependents.size) == [2]
}

test "a period after two letters is no clear end either" {
  expect reasons("St. John. Letters.\n———. Tales.", bibliography()) == [:phrase_has_no_end]
}

test "a phrase mark under another kind ends at its own punctuation" {
  both = Notation([Mark.phrase("—"), Mark.phrase("———", ends_at: ".")])
  expect expand("Austen, Anna. Diary.\n—, Jane. Emma.\n———. Persuasion.", both).lines().last()
    == "Austen, Jane. Persuasion."
}

test "a dash that's spaced out under a later phrase is reported" {
  above = "Smith, John, baker"
  below = "       —, miller"
  expect reasons("{above}\n{below}", index()) == [:count_and_column_disagree]
}

test "a name isn't cut short at or before an initial" {
  list = each(
    "Wolf, F. Scott. Gatsby.\n———.  Tales.",
    "Smith, J. & Jones, K. 1990.\n———. 1992.",
    "Zola, E\u{301}. Charles. Nana.\n———. Germinal.",
  )

  expect expand_partly(list, bibliography()).text == list
}

test "an initial keeps its period" {
  expect expand("Ode, F. 1990.\n———, ed. 1992.\n———. 1993.", bibliography())
    == "Ode, F. 1990.\nOde, F., ed. 1992.\nOde, F. 1993."
}

test "padding under another dash goes down a level of an index, and up again" {
  marked = """
    Great Western Railway
    —     Northern Railway fares
    —                      tickets
    """

  full = """
    Great Western Railway
    Great Northern Railway fares
    Great Northern Railway tickets
    """

  (given, filled) = each(
    ("—     Eastern Railway", "Great Eastern Railway"),
    ("— sold", "Great Northern Railway sold"),
  )

  expect expand("{marked}\n{given}", index()) == "{full}\n{filled}"
}

test "under another dash too, a phrase is unclear when punctuation and columns disagree" {
  above = "Smith, John, baker"
  below = "—            nurse"
  expansion = expand_partly("{above}\n—      Mary, cook\n{below}", index())
  expect expansion.text == "{above}\nSmith, Mary, cook\n{below}"
  expect expansion.unclear.map(mark => "{mark}")
    == ["3:1: '—' means one thing by counting and another by its column"]
}

test "a dash that's padded to no word stands for the same phrase as the dash above" {
  list =
    "Great Western Railway\n—     Northern Railway fares\n{"—".pad_end(each(3, 7, 22, 30))}sold"
  expect expand(list, index()).lines()[2].words().list() == ["Great", "sold"]
}

test "counting goes on past an unknown phrase only if padding can't have changed its length" {
  above = "—      Ann Smith, 3"
  (below, filled, dependents) = each(
    ("—      —, 4", "—      Ann Smith, 4", 1),
    ("—          —, 4", "—          —, 4", 2),
    ("—   —, 4", "—   —, 4", 2),
  )

  expansion = expand_partly("{above}\n{below}", index())
  expect expansion.text == "{above}\n{filled}"
  expect expansion.unclear.map(mark => mark.dependents.size) == [dependents]
}

test "a name isn't cut short at an initial that comes before a bracket or a quotation mark" {
  list = each(
    "Doolittle, H. (Hilda). Trilogy.\n———. Helen in Egypt.",
    "Ali, M. ‘Abd al-Rahman. Poems.\n———. Tales.",
  )

  expect expand_partly(list, bibliography()).text == list
  expect reasons(list, bibliography()) == [:phrase_has_no_end]
}

test "one author's dash isn't given to another with the same initial" {
  full = "Smith, J. (John). Poems.\nSmith, J. (James). Tales."
  expect add_marks(full, bibliography()) == full
}

test "a year in brackets follows a clear end" {
  expect expand("Smith, J. (1990). Poems.\n———. (1991). Tales.", bibliography())
    == "Smith, J. (1990). Poems.\nSmith, J. (1991). Tales."
}
