// Where text stands on a page in a fixed-width font, and what stands over it.
import unicode

pub const tab_width = 8

// The columns from start up to but not including end, counted from 0.
pub data Span { start: Int, end: Int }

pub fn Span.contains(self, other: Span) -> Bool { @start <= other.start and other.end <= @end }

// The part of the span that's within room.
pub fn Span.clipped_to(self, room: Span) -> Span {
  Span { start: min(max(@start, room.start), room.end), end: min(max(@end, room.start), room.end) }
}

// Returns the column that's reached by printing text from the column start.
pub fn column_after(start: Int, text: Str) -> Int {
  var column = start, is_first = true
  for part in text.split('\t') {
    if not is_first { column = (column + 1).round_up(tab_width) }
    column += unicode.display_width(part)
    is_first = false
  }

  column
}

// What stands over a span. It's tangled if two spans above overlap it, or if it shares the one
// above with a neighbor.
pub type Overhead = nothing | one(Size) | tangled

pub spec fn overlaps(a: Span, b: Span) -> Bool { a.start < b.end and b.start < a.end }

// Says what stands over each of spans. Both lists have to run from left to right.
pub fn line_up(spans: [Span], above: [Span]) -> List<Overhead> {
  claim result.size == spans.size and every i, over in result {
    if over is :one(at) { at < above.size and overlaps(spans[i], above[at]) }
  }

  found = spans.map(span => overhead(span, above))
  List.filled_by(found.size, i => {
    is_shared =
      found[i] is :one(_) and (found.get(i - 1) == found[i] or found.get(i + 1) == found[i])
    if is_shared { Overhead.tangled } else { found[i] }
  })
}

pub fn overhead(span: Span, above: [Span]) -> Overhead {
  first = above.partition_point(other => other.end <= span.start)
  count = above.partition_point(other => other.start < span.end) - first
  if count <= 0 { :nothing } else if count == 1 { :one(first) } else { :tangled }
}

// Returns whitespace that fills room, to replace space, which began at the column start. It keeps
// those of space's characters that are within room, and makes up the rest with spaces.
pub fn refitted(space: Str, start: Int, room: Span) -> Text {
  claim every byte in result.bytes { byte == ' ' or space.bytes.has(byte) }

  if column_after(room.start, space) == room.end { return space }
  var kept = "", column = room.start, given = start
  for character in unicode.graphemes(space) {
    end = column_after(given, character)

    // Text may cover the start of a tab, which then still ends at the same stop.
    is_covered = if character == "\t" { end <= room.start } else { given < room.start }
    if not is_covered and end <= room.end {
      kept.add(" ".repeat(given - column) + character)
      column = end
    }

    given = end
  }

  kept + " ".repeat(room.end - column)
}
