// Builds bibliographies from known names. A name may be reported, but never filled in wrongly.
import ditto { Mark, Notation, expand_partly }

fn dashes() -> Notation { Notation([Mark.phrase("———", ends_at: ".")]) }

// What follows a surname, without the period that ends the name.
const given_names: List<Text> = [
  "Jane",
  "Rene\u{301}e",
  "F",
  "E\u{301}",
  "J.R.R",
  "C. S",
  "F. Scott",
  "É. Charles",
  "E\u{301}. Charles",
  "J.-P. Marie",
  "J. & Jones, K",
  "J. and K. Jones",
  "J., & Jones, K",
]

test "a dash stands for a whole name, or is left" {
  name = "{"W".repeat(each(2..=8))}, {each(given_names)}"
  space = each(" ", "  ")
  above = "{name}.{space}{each("1990.", "Emma.")}"
  expansion = expand_partly("{above}\n———.{space}1992.", dashes())
  filled = expansion.text.lines()[1].replace("  ", " ")
  expect filled == if expansion.unclear.is_empty() { "{name}. 1992." } else { "———. 1992." }

  // With one period, and a year after it, there's no doubt.
  if not name.contains(". ") and above.ends_with(". 1990.") { expect expansion.unclear.is_empty() }
}
