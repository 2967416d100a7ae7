// Lemmas for the proof that an expanded entry is true to its line.
import ../src/fidelity { fills_words }
import ../src/lines { Word }

pub proof fn words_fill_themselves(words: [Word]) {
  decreases words.size
  claim fills_words(words, words, [])

  if words.last() is some(last) {
    earlier = words[..words.size - 1]
    words_fill_themselves(earlier)
  }
}
