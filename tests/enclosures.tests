// Phrases that have brackets or quotes in them.
import ditto { Mark, Notation, add_marks, expand, expand_partly }

import ./helpers { reports }

fn index() -> Notation { Notation([Mark.phrase("—")]) }

test "a dash stands for a whole heading, with its brackets and quotes" {
  marked = """
    Bank (Leeds, York), 3
    —, rates, 4
    — — raised, 5
    “Men, Women and Books,” reviewed, 6
    — sold, 7
    "Hamlet," acted, 8
    —, printed, 9
    Nails, 6" long, 10
    — — bent, 11
    """

  expect expand(marked, index()) == """
    Bank (Leeds, York), 3
    Bank (Leeds, York), rates, 4
    Bank (Leeds, York), rates, raised, 5
    “Men, Women and Books,” reviewed, 6
    “Men, Women and Books,” sold, 7
    "Hamlet," acted, 8
    "Hamlet," printed, 9
    Nails, 6" long, 10
    Nails, 6" long, bent, 11
    """
}

test "only a whole heading gets a dash" {
  full = """
    Bank (Leeds, York), 3
    Bank (Leeds, York), rates, 4
    Bank (Leeds, Hull), 5
    "Hamlet," acted, 6
    "Hamlet," printed, 7
    """

  marked = """
    Bank (Leeds, York), 3
    —, rates, 4
    Bank (Leeds, Hull), 5
    "Hamlet," acted, 6
    —, printed, 7
    """

  expect add_marks(full, index()) == marked
  expect expand(marked, index()) == full
}

test "a phrase has no clear end if a bracket in it never closes" {
  list = "Bank (Leeds, 3\n— rates, 4\n— loans, 5"
  expect expand_partly(list, index()).text == list
  expect reports(list, index())
    == ["2:1: '—' stands for a phrase that has no clear end (needed by 3:1)"]
  expect expand("Bank, old (Leeds, 3\n— rates, 4", index()).ends_with("\nBank, rates, 4")
}

// What "—, x" becomes under this entry.
fn filled_under(above: Str) -> Text { expand_partly("{above}\n—, x", index()).text.lines()[1] }

test "a quotation mark counts only before or after a word's text" {
  heading = each(
    `Nails 6",`,
    `'Tis,`,
    `Boys’,`,
    `“,`,
    `",`,
    `a " b,`,
    `a) b],`,
    `‘O’Neil, Jo’,`,
    `("Ely, York"),`,
    `"Ely, York"?,`,
    `"... Ely, York ...",`,
    `"Ely (6" long), York",`,
  )

  expect filled_under("{heading} y', z, 3") == "{heading} x"
}

test "an ending just before a run of closing quotation marks ends a phrase" {
  above = "“On ‘Hamlet,’” reviewed, 6"
  expect filled_under(above) == "“On ‘Hamlet,’” x"
  expect expand("{above}\n—, sold, 7", index()) == "{above}\n“On ‘Hamlet,’” sold, 7"
  expect add_marks("{above}\n“On ‘Hamlet,’” sold, 7", index()) == "{above}\n—, sold, 7"
}

test "a run has to be unbroken, and to close the outermost pair" {
  heading = each(
    `“On ‘"Hamlet,"’ again” old,`,
    `(“On ‘Hamlet,’”) old,`,
    `“On (‘Hamlet,’)” old,`,
    `“On ‘Hamlet,’?” old,`,
    `“On Hamlet,’” old,`,
    `“On 'Hamlet,'” old,`,
  )

  expect filled_under("{heading} 3") == "{heading} x"
}

test "an ending inside a pair ends a phrase only if the outermost quote closes there" {
  expect filled_under(`Bank (Leeds,) old, 3`) == `Bank (Leeds,) old, x`
  expect filled_under(`("Hamlet,") old, 3`) == `("Hamlet,") old, x`
  expect filled_under(`"On "Hamlet," again," old, 3`) == `"On "Hamlet," again," x`
  expect filled_under(`"Hamlet,"* old, 3`) == `"Hamlet,"* x`
}

test "a mark's punctuation is dropped only after a quoted ending" {
  expect filled_under(`"Hamlet"`) == `"Hamlet", x`
  expect filled_under(`Nails 6,"`) == `Nails 6,", x`
  expect expand("\"Hamlet,\" a\n\"; b", Notation([Mark.word(`"`)])).ends_with(`"Hamlet,"; b`)
}

test "pairs that cross never close" { expect filled_under(`a (b [c), d], 3`) == "—, x" }

test "a bracket isn't closed by another field" {
  notation = Notation([Mark.phrase("—")], :separated_by("|"))
  expect expand_partly("Bank (Leeds, 3|York), 4\n—, x|y", notation).unclear.size == 1
}

test "padding may end a phrase before a bracket that never closes" {
  expect expand("Old Bank (Leeds 3\n—        rates", index()).ends_with("\nOld Bank rates")
}

test "a declared mark opens nothing, so a dash below it doesn't depend on the rest of the field" {
  notation = Notation([Mark.phrase("—"), Mark.word(`"-`)])
  unclear = expand_partly("\"-, Ely \"-\n—, x", notation).unclear
  expect unclear.map(mark => mark.dependents.size) == [1, 0]
}

test "a phrase has no clear end after a closing quotation mark that may be an apostrophe" {
  above =
    each("‘Boys’ Own, The,’ reviewed, 6", "‘The Boys’ Own, Paper’, 12", "‘Boys’ Own,’ reviewed, 6")
  list = "{above}\n— sold, 7"
  expect expand_partly(list, index()).text == list
  expect reports(list, index()) == ["2:1: '—' stands for a phrase that has no clear end"]

  full = "{above}\n{above}0"
  expect add_marks(full, index()) == full
}

test "other apostrophes leave a phrase's end clear" {
  (above, heading) = each(
    ("‘Hamlet’, John’s copy, 4", "‘Hamlet’,"),
    ("‘Hamlet,’ the Smiths’ copy, 4", "‘Hamlet,’"),
    ("‘Hamlet’, ‘Macbeth’, 4", "‘Hamlet’,"),
    ("Papers, ‘Boys’ Own, The,’ 4", "Papers,"),
    ("‘Boys’ Own’ reviewed, 4", "‘Boys’ Own’ reviewed,"),
  )

  expect expand("{above}\n— sold, 7", index()) == "{above}\n{heading} sold, 7"
}

test "a closing quotation mark with nothing to close counts only in its own field" {
  notation = Notation([Mark.phrase("—")], :separated_by("|"))
  expect expand("‘Hamlet’, 4|the Smiths’\n— 7|x", notation).ends_with("\n‘Hamlet’, 7|x")
}

test "a dash under another stands for the same phrase, whatever apostrophes follow it" {
  expect expand("‘Hamlet’, 3\n—, the Smiths’ copy, 4\n— sold, 7", index())
    .ends_with("\n‘Hamlet’, sold, 7")
}
