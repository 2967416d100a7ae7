// Builds headings from the inside out, so it knows where each ends without reading it.
import ditto { Mark, Notation, add_marks, expand, expand_partly }

import ./modeling { layouts, numbering }

table Pair | opening: Str | closing: Str | is_quotes: Bool {
  round    | "("          | ")"          | false
  square   | "["          | "]"          | false
  double   | "“"          | "”"          | true
  single   | "‘"          | "’"          | true
  straight | `"`          | `"`          | true
}

// None of these opens or closes anything.
table Name     | text: Str {
  plain        | "Ely"
  two_words    | "van Dyke"
  apostrophe   | "O’Neil"
  elision      | "'Tis"
  glottal_stop | "Hawai‘i"
  abbreviation | `ל"ו`
  plural       | "nail(s)"
  wide         | "東京"
}

// A pair, with a name and a comma before what it encloses, or after, or both.
data Layer { pair: Pair, before: Name?, after: Name?, has_comma_inside: Bool }

type Layers = List<Layer> where it.size <= 3

data Heading { lead: Name?, core: Name, layers: Layers }

// The heading and its comma, which may go inside a closing quotation mark.
fn Heading.text(self) -> Text {
  var text = copy @core.text, is_ended = false
  for layer in @layers {
    if layer.before is some(name) { text = "{name.text}, {text}" }
    if layer.after is some(name) { text.add(", {name.text}") }

    // A comma ends the heading only if nothing but closing quotation marks come after it.
    if layer.has_comma_inside { text.add(",") }
    is_ended =
      layer.pair.is_quotes and (layer.has_comma_inside or (is_ended and layer.after is none))

    text = "{layer.pair.opening}{text}{layer.pair.closing}"
  }

  if @lead is some(name) { text = "{name.text} {text}" }
  if is_ended { text } else { "{text}," }
}

test "each dash stands for one heading, whatever is enclosed in it" (headings: [Heading; 2]) {
  (fields, dash) = (each(layouts), each("—", "—,"))
  (first, second) = (headings[0].text(), headings[1].text())
  (one, two, three) = (numbering(0, fields), numbering(1, fields), numbering(2, fields))
  notation = Notation([Mark.phrase("—")], fields)
  top = "{one}{first} {second} 3"
  full = "{top}\n{two}{first} {second} 4\n{three}{first} 5"
  expect expand("{top}\n{two}{dash} {dash} 4\n{three}{dash} 5", notation) == full
  expect add_marks(full, notation) == "{top}\n{two}—, —, 4\n{three}—, 5"
}

test "a heading that's left open is never repeated, and the one before it is" (
  headings: [Heading; 2],
) {
  (pair, dash) = (each(Pair.all), each("—", "—,"))
  first = headings[0].text()
  top = "{first} {pair.opening}Leeds, {headings[1].text()} 3"
  notation = Notation([Mark.phrase("—")])
  expansion = expand_partly("{top}\n{dash} {dash} 4", notation)
  expect expansion.text == "{top}\n{first} {dash} 4"
  expect expansion.unclear.map(mark => mark.reason) == [:phrase_has_no_end]
  expect add_marks("{top}\n{top}", notation) == "{top}\n—,{top.trim_prefix(first)}"
}

test "padding never ends a phrase inside a pair" {
  (pair, ends_at) = (each(Pair.all), each(",", ".", ";"))
  above = "Ode, F. Scott {pair.opening}ed. Leeds, York{pair.closing} 3"
  (before, _) = above.cut_text(each("Leeds", "York"))
  list = "{above}\n{each("—", "—,").pad_end(before.char_count())}4"
  expansion = expand_partly(list, Notation([Mark.phrase("—", ends_at)]))
  expect expansion.text == list and expansion.unclear.size == 1
}

// Some of these end with an apostrophe, which looks just like a closing quotation mark.
table TitleWord | text: Str {
  plain         | "Own"
  possessive    | "Boys’"
  accented      | "Rene\u{301}’"
  inner         | "John’s"
}

// Each word of a title may have a comma after it.
type TitleWords = List<(TitleWord, Bool)> where 1 <= it.size <= 4

test "a title with apostrophes is repeated whole, or not at all" (words: TitleWords) {
  var title = "‘The"
  for (word, has_comma) in words { title.add("{if has_comma { "," } else { "" }} {word.text}") }
  heading = title + each(" Paper,’", " Paper’,")
  (before, dashes) = each(("", "—"), ("Papers, ", "—, —"))
  above = "{before}{heading} reviewed, 6"
  full = "{above}\n{before}{heading} sold, 7"
  notation = Notation([Mark.phrase("—")])

  expansion = expand_partly("{above}\n{dashes} sold, 7", notation)
  is_left = not expansion.unclear.is_empty()
  expect expansion.text == if is_left { "{above}\n{before}— sold, 7" } else { full }
  if words.all(((word, _)) => word is :plain | :inner) { expect not is_left }

  marked = add_marks(full, notation).lines()[1].trim_prefix(if before == "" { "" } else { "—, " })
  expect marked == if is_left { "{heading} sold, 7" } else { "—, sold, 7" }
}
