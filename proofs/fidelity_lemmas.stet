// Lemmas for the proof that an expanded entry is true to its line.
import ../src/fidelity { fills_word, fills_words }
import ../src/lines { Word }

pub proof fn one_more_word(
  given: [Word],
  written: [Word],
  word: Word,
  added: [Word],
  above: [Word],
) {
  require fills_words(given, written, above), fills_word(word, added, above)
  claim fills_words(given + [word], written + added, above)

  prove (given + [word])[..given.size] == given
  prove (written + added)[..written.size] == written and (written + added)[written.size..] == added
}

pub proof fn words_fill_themselves(words: [Word]) {
  decreases words.size
  claim fills_words(words, words, [])

  if words.last() is some(last) {
    earlier = words[..words.size - 1]
    words_fill_themselves(earlier)
    one_more_word(earlier, earlier, last, [last], [])
    prove earlier + [last] == words
  }
}
