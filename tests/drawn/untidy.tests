// Makes lists from a few pieces, so that entries often repeat.
import random { Rng }

pub const words: List<Text> = [
  "a", "Ely", "Ely,", "Leeds", "Leeds,", "Jonathan", "J.", "東京", "2\"", ",",
]

const spaces: List<Text> = [" ", " ", " ", " ", "  ", "     ", "\t", "|", " | ", "   |", "\u{a0}"]
const breaks: List<Text> = ["\n", "\n", "\n", "\n", "\n", "\n", "\r\n", "\n\n", "\n\u{c}", "\u{c}"]
pub const mark_texts: List<Text> = ["\"", "\"", "\",", "do.", "—", "—,"]

pub fn pick(edit rng: Rng, choices: [Text]) -> Text { choices[rng.below(choices.size)] }

// Each line is the one before, with a few of its words and spaces changed.
pub fn untidy_list(edit rng: Rng, vocabulary: [Text]) -> Text {
  var list = ""
  var pieces = List.filled_by(6, _ => pick(edit rng, vocabulary) + pick(edit rng, spaces))
  for _ in 0..12 {
    pieces[rng.below(6)] = pick(edit rng, vocabulary) + pick(edit rng, spaces)
    if rng.below(6) == 0 { list.add(pick(edit rng, spaces)) }
    line = pieces[..6 - rng.below(3) * rng.below(3)].join("")
    list.add(if rng.below(4) == 0 { line } else { line.trim_end() })
    list.add(pick(edit rng, breaks))
  }

  list
}
