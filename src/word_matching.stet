// Pairs a field's words with those of the field above: by counting where that works, and otherwise
// by column.
import ./columns { Overhead, line_up, overlaps }
import ./lines { Word, field_gap }
import ./matches { Match, by_column }

// Returns a match for each word of a field, though only those of its marks mean anything.
pub fn match_words(words: [Word], above: [Word]) -> List<Match> {
  // A word is only matched with the one that it counts as, or with one that it stands under.
  claim result.size == words.size and every i, matched in result {
    if matched is :found(at) {
      at < above.size and (at == i or overlaps(words[i].span, above[at].span))
    }
  }

  counted = countable_words(words, above)
  overheads = words_overhead(words, above)

  // Marks that are typed close together may fall under words by chance, so they're believed only
  // if every one does.
  all_line_up = every i in counted..words.size { not words[i].is_mark() or overheads[i] is :one(_) }

  List.filled_by(words.size, i => {
    is_placed = is_set_off(words, i, above)
    match overheads[i] {
      :one(other) if i < counted and other != i and is_placed =>
        Match.unclear(:count_and_column_disagree)
      _ if i < counted => :found(i)
      :one(other) if other < counted or not (is_placed or all_line_up) => :unclear(:not_lined_up)
      other => by_column(other)
    }
  })
}

// Says what stands over each word, among those above that have columns.
fn words_overhead(words: [Word], above: [Word]) -> List<Overhead> {
  spans = words.map(word => word.span)
  if above.all(word => word.has_columns()) { return line_up(spans, above.map(word => word.span)) }

  placed = List.filled_by(above.size, i => Size(i)).filter(i => above[i].has_columns())
  line_up(spans, placed.map(i => above[i].span)).map(over => {
    if over is :one(at) { Overhead.one(placed[at]) } else { over }
  })
}

// How many words, from the start of a field, can be paired by counting.
fn countable_words(words: [Word], above: [Word]) -> Size {
  if words.any(word => word.hides_count()) or above.any(word => word.hides_count()) { return 0 }
  if words.size == above.size { return words.size }

  // The lengths differ, so only a closely typed run of marks at the start can be counted.
  run = words.find_where(word => not word.is_mark()) else words.size
  is_close = every i in 0..run { not is_set_off(words, i, above) }
  if is_close and run <= above.size { run } else { 0 }
}

// Whether extra space shows that a word was put in its column on purpose.
pub fn is_set_off(words: [Word], i: Size, above: [Word]) -> Bool {
  word = words[i]
  if words.get(i + 1) is some(next) and next.is_padded() { return true }
  if i > 0 { return word.is_padded() }
  first = above.first() else return false

  // It's past the first word above, though the text before it left room to stand under that word.
  had_room =
    word.as_read.space_start == 0 or word.as_read.space_start + field_gap <= first.span.start
  if had_room and word.span.start >= first.span.end { return true }
  word.space.size > first.as_read.space.size and word.span.start > first.span.start
}
