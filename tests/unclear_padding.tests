// The entries below an unclear mark whose padding may or may not part two aligned fields.
import ditto { Notation, expand, expand_partly, whole_entries }

import ./helpers { aligned, reports, usual_marks }

const census = "Ann  farm labourer  Leeds\n\u{c}Tom  farm    \"      York\nBo   do.            do."

test "a field mark doesn't get half of a field that ends with an unclear word mark" {
  expect expand_partly(census, aligned()).text == census.trim_suffix("do.") + "York"
  expect reports(census, aligned())
    == [`2:14: '"' is in the first entry on its page (needed by 3:6)`]
  expect whole_entries(census, aligned()).entries[2].fields == ["Bo", "do.", "York"]
}

test "it gets the whole field if the list runs on" {
  expect whole_entries(census, Notation(usual_marks, :aligned, runs_on: true)).entries[1..]
      .map(entry => entry.fields)
    == [["Tom", "farm labourer", "York"], ["Bo", "farm labourer", "York"]]
}

test "the other half of a field isn't repeated as a blank" {
  mark = each(`"`, "—")
  list = "Ann  Kings Cross\n\u{c}Tom  {mark}     Lynn\nBo   Ely\nAl   York"
  expect expand_partly(list, aligned(:repeat_all)).text == list
  expect reports(list, aligned(:repeat_all))
    == ["2:6: '{mark}' is in the first entry on its page (needed by 3:12, 4:12)"]
}

test "the same goes for a mark that has a blank above it" {
  list = "Ann                 Leeds\nTom  farm    \"      York\nBo   do.            Ely"
  expect expand_partly(list, aligned()).text == list
  expect reports(list, aligned()) == [`2:14: '"' has nothing above it (needed by 3:6)`]
}

test "a mark is left only if it hangs on the padding" {
  above = `Tom  farm    "      York`
  (below, filled, dependents) = each(
    (`do.  "              do.`, `Tom  farm           York`, 0),
    (`do.  do.     hand   do.`, `Tom  farm    hand   York`, 0),
    (`do.  Ely            "`, `Tom  Ely            York`, 0),
    (`do.  "       "      "`, `Tom  farm    "      York`, 1),
    (`do.  —              Ely`, `Tom  —              Ely`, 1),
    (`do.      do.        Ely`, `Tom      do.        Ely`, 1),
    (`do.                 do.`, `Tom                 do.`, 1),
    (`do.  farm worker at "`, `Tom  farm worker at "`, 1),
  )

  expansion = expand_partly("{above}\n{below}", aligned())
  expect expansion.text == "{above}\n{filled}"
  expect expansion.unclear.map(mark => mark.dependents.size) == [dependents]
}

test "a mark is left if the padding decides which words share its field" {
  list = "Tom  \"     Lynn\nBo   Ely   \"\nAl   do."
  expect expand_partly(list, aligned()).text == list
  expect reports(list, aligned())
    == [`1:6: '"' is in the first entry on its page (needed by 2:12, 3:6)`]
}

test "a field mark depends on each unclear mark that may be in its field" {
  expect expand_partly("farm    \"    \"\ndo.", aligned()).unclear.map(mark => mark.dependents.size)
    == [1, 1]
}

test "padding does part two fields where the line above has them in two columns" {
  list = "Ann  do.  Leeds\nTom  \"    York\ndo.       do."
  expect expand_partly(list, aligned()).text == "Ann  do.  Leeds\nTom  \"    York\nTom       York"
}

test "an unclear field mark has no padding" {
  expect expand_partly("Tom  do.  York\ndo.", aligned()).text == "Tom  do.  York\nTom"
}

test "padding reaches past a blank that's left" {
  list = "0     \"     Ely\n1  \"        labourer\n2  Kings"
  expect expand_partly(list, aligned(:repeat_all)).text == list
}

test "a blank that's left neither parts the fields below it nor keeps them from repeating" {
  top = "Tom  \"     Lynn\nBo   Al M"
  (below, filled, dependents) = each(
    ("Jo   do.", "Jo   Al M", 2),
    ("Jo", "Jo   Al M", 2),
    (`Jo   "  Kings`, `Jo   "  Kings`, 2),
  )

  expansion = expand_partly("{top}\n{below}", aligned(:repeat_all))
  expect expansion.text == "{top}\n{filled}"
  expect expansion.unclear.map(mark => mark.dependents.size) == [dependents]
}

test "an unclear mark isn't joined to the field before it across a whole column" {
  list = "0       {each("Ely", "do.")}\n1  Al        \"\n2  \"    York"
  expect whole_entries(list, aligned()).entries[2].fields == ["2", `"`, "York"]
}

test "a dash that can be filled in may still be padded across the whole field above" {
  expect expand("  Apples\n—        baked", aligned()) == "  Apples\nApples baked"
}

test "a turnover makes no difference to whether a word mark hangs on the padding" {
  turnover = each("", "    and dairy hand\n")
  list = "farm    \"\n{turnover}Bo \""
  expansion = expand_partly(list, Notation(usual_marks, :aligned, turnover_indent: 4))
  expect expansion.text == list
  expect expansion.unclear.map(mark => mark.dependents.size) == [1]
}

test "nor does a mark in a turnover keep pieces from being joined under its entry" {
  turnover = each("", "            x \"\n")
  list = "   Al Ely\n{turnover}Bo         \""
  expect expand_partly(list, Notation(usual_marks, :aligned, turnover_indent: 12)).text
    .ends_with("\nBo Ely")
}
