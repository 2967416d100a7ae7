// Lemmas for the proof that an expanded entry is true to its line.
import ../specs/fidelity { fills_words }
import ../src/lines { Word }

pub proof fn words_fill_themselves(words: [Word], is_aligned: Bool) {
  decreases words.size
  claim fills_words(words, words, [], is_aligned)

  if words.last() is some(last) {
    earlier = words[..words.size - 1]
    words_fill_themselves(earlier, is_aligned)
  }
}
