// Builds bibliographies from known names. A name may be reported, but never filled in wrongly.
import ditto { Mark, Notation, add_marks, expand_partly }

fn dashes() -> Notation { Notation([Mark.phrase("———", ends_at: ".")]) }

// What follows a surname, without the period that ends the name.
const given_names: List<Text> = [
  "Jane",
  "Rene\u{301}e",
  "F",
  "E\u{301}",
  "J.R.R",
  "C. S",
  "F. Scott",
  "É. Charles",
  "E\u{301}. Charles",
  "J.-P. Marie",
  "J. & Jones, K",
  "J. and K. Jones",
  "J., & Jones, K",
]

test "a dash stands for a whole name, or is left" {
  name = "{"W".repeat(each(2..=8))}, {each(given_names)}"
  space = each(" ", "  ")
  above = "{name}.{space}{each("1990.", "Emma.")}"
  expansion = expand_partly("{above}\n———.{space}1992.", dashes())
  filled = expansion.text.lines()[1].replace("  ", " ")
  expect filled == if expansion.unclear.is_empty() { "{name}. 1992." } else { "———. 1992." }

  // With one period, and a year after it, there's no doubt.
  if not name.contains(". ") and above.ends_with(". 1990.") { expect expansion.unclear.is_empty() }
}

test "a name is spelled the same all the way down, whatever follows each dash" (
  are_edited: List<Bool>,
) {
  (name, ends_in_initial) = each(
    ("Ode, Jane", false),
    ("Li, Na", false),
    ("Ode, F", true),
    ("Ode, E\u{301}", true),
    ("Ode, J.R", true),
  )
  entry = "{name}. 1990."
  edited = if ends_in_initial { "{name}., ed. 1990." } else { "{name}, ed. 1990." }
  marked = are_edited.map(is_edited => if is_edited { "\n———, ed. 1990." } else { "\n———. 1990." })
  full = are_edited.map(is_edited => "\n{if is_edited { edited } else { entry }}")
  expect expand_partly(entry + marked.join(""), dashes()).text == entry + full.join("")
}

table Pair   | opening: Str | closing: Str {
  round      | "("          | ")"
  square     | "["          | "]"
  spaced     | "( "         | " )"
  double     | "“"          | "”"
  single     | "‘"          | "’"
  straight   | `"`          | `"`
  typewriter | "'"          | "'"
  french     | "«"          | "»"
  german     | "„"          | "“"
}

type Pairs = List<Pair> where it.size <= 3

test "brackets and quotes around the next word make no difference to a name's end" (pairs: Pairs) {
  name = each("Ode, F.", "Ode, St.", "Ode, E\u{301}.", "Ode, Jane.")
  (word, may_be_name) = each(("Hilda", true), ("Émile", true), ("1990", false))
  var next = copy word
  for pair in pairs { next = "{pair.opening}{next}{pair.closing}" }
  above = "{name} {next}. Poems."
  is_clear = not may_be_name or name == "Ode, Jane."

  expansion = expand_partly("{above}\n———. Tales.", dashes())
  expect expansion.text == if is_clear { "{above}\n{name} Tales." } else { "{above}\n———. Tales." }
  expect expansion.unclear.is_empty() == is_clear
  expect add_marks("{above}\n{name} Tales.", dashes()).contains("———") == is_clear
}
