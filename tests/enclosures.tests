// Phrases that have brackets or quotes in them.
import ditto { Mark, Notation, add_marks, expand, expand_partly }

fn index() -> Notation { Notation([Mark.phrase("—")]) }

fn reports(list: Str) -> List<Text> { expand_partly(list, index()).unclear.map(mark => "{mark}") }

test "a dash stands for a whole heading, with its brackets and quotes" {
  marked = """
    Bank (Leeds, York), 3
    —, rates, 4
    — — raised, 5
    “Men, Women and Books,” reviewed, 6
    — sold, 7
    "Hamlet," acted, 8
    —, printed, 9
    Nails, 6" long, 10
    — — bent, 11
    """

  expect expand(marked, index()) == """
    Bank (Leeds, York), 3
    Bank (Leeds, York), rates, 4
    Bank (Leeds, York), rates, raised, 5
    “Men, Women and Books,” reviewed, 6
    “Men, Women and Books,” sold, 7
    "Hamlet," acted, 8
    "Hamlet," printed, 9
    Nails, 6" long, 10
    Nails, 6" long, bent, 11
    """
}

test "only a whole heading gets a dash" {
  full = """
    Bank (Leeds, York), 3
    Bank (Leeds, York), rates, 4
    Bank (Leeds, Hull), 5
    "Hamlet," acted, 6
    "Hamlet," printed, 7
    """

  marked = """
    Bank (Leeds, York), 3
    —, rates, 4
    Bank (Leeds, Hull), 5
    "Hamlet," acted, 6
    —, printed, 7
    """

  expect add_marks(full, index()) == marked
  expect expand(marked, index()) == full
}

test "a phrase has no clear end if a bracket in it never closes" {
  list = "Bank (Leeds, 3\n— rates, 4\n— loans, 5"
  expect expand_partly(list, index()).text == list
  expect reports(list) == ["2:1: '—' stands for a phrase that has no clear end (needed by 3:1)"]
  expect expand("Bank, old (Leeds, 3\n— rates, 4", index()).ends_with("\nBank, rates, 4")
}
