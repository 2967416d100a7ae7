// What it means for a turnover to be joined on to its entry. None of this is ever run.
import ../src/lines { Field, Word }

// What the next entry may repeat of a word. It can't repeat a mark that was left.
pub spec data Gist { text: [u8], is_left: Bool }

pub spec fn gists_of(words: [Word]) -> [Gist] {
  words.map(word => Gist { text: word.text, is_left: word.unfilled is not none })
}

// Every mark in a turnover is left.
pub spec fn gists_in_turnover(words: [Word]) -> [Gist] {
  words.map(word => Gist { text: word.text, is_left: word.ditto is not none })
}

// Each of the turnover's fields is added whole to the end of just one of the entry's.
pub spec fn is_joined(joined: [Field], fields: [Field], turnover: [Field]) -> Bool {
  opaque
  if fields.is_empty() { return joined.is_empty() }
  any targets: List<Size> { is_joined_at(joined, fields, turnover, targets) }
}

pub spec fn is_joined_at(
  joined: [Field],
  fields: [Field],
  turnover: [Field],
  targets: [Size],
) -> Bool {
  joined.size == fields.size
    and targets.size == turnover.size
    and targets.all(target => target < fields.size)
    and every i in 0..fields.size {
      gists_of(joined[i].words) == gists_of(fields[i].words) + added_to(i, turnover, targets)
    }
}

pub spec fn added_to(index: Int, turnover: [Field], targets: [Size]) -> [Gist] {
  decreases turnover.size

  last = turnover.last() else return []
  earlier = added_to(index, turnover[..turnover.size - 1], targets)
  if targets.get(turnover.size - 1) == index {
    earlier + gists_in_turnover(last.words)
  } else {
    earlier
  }
}
