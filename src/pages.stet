// Says which lines of a printed page start or continue entries, and which are passed over.
import ../proofs/lemmas { splits_at_byte }
import ../specs/page_rules {
  first_roles, has_entries, lines_above, lines_below, roles_for, shapes_in, shapes_of,
}
import ./lines { parse }
import ./notation { Notation, form_feed }

pub type Role =
  | passed_over  // It's blank or ruled, or is a head, a foot or a heading.
  | first_line   // An entry starts on it.
  | turnover     // It continues the entry before.

// What a line looks like, wherever it stands on its page.
pub type Shape = blank | ruled_or_heading | indented | plain

pub fn shape_of(line: Str, notation: Notation) -> Shape {
  claim (result is :blank) == line.is_blank()
  claim if result is :indented { notation.turnover_indent is not none }
  claim if result is :ruled_or_heading {
    not notation.ruling.is_empty() or not notation.headings.is_empty()
  }

  if line.is_blank() { return :blank }
  if notation.passes_over(line) { return :ruled_or_heading }
  indent = notation.turnover_indent else return :plain

  // A mark may be set in under the middle of its source, and still starts an entry.
  first = parse(line, notation)[0].words[0]
  if first.span.start >= indent and not first.is_mark() { :indented } else { :plain }
}

// Returns a role for each line of each section, which is the text between two form feeds.
pub fn find_roles(list: Str, notation: Notation) -> List<List<Role>> {
  claim result == roles_for(shapes_of(list, notation), notation)

  proof splits_at_byte(list, form_feed)
  var roles = List<List<Role>>(), has_entry = false
  for at, section in list.split_text(form_feed) {
    invariant roles == roles_for(shapes_of(list, notation)[..at], notation)
    invariant has_entry == has_entries(roles)

    proof splits_at_byte(section, "\n")
    shapes = section.split_text("\n").map(line => shape_of(line, notation))
    prove shapes == shapes_in(section, notation)
    roles.push(assign_roles(shapes, notation, edit has_entry))
  }

  roles
}

// has_entry says whether an entry has started so far in the list.
fn assign_roles(shapes: [Shape], notation: Notation, edit has_entry: Bool) -> List<Role> {
  claim result == first_roles(shapes, shapes.size, old has_entry, notation)
  claim has_entry == (old has_entry or result.has(:first_line))

  below = count_below(shapes, notation)
  var roles = List<Role>(), above = 0
  for row, shape in shapes {
    // The roles so far are those that the rules give.
    invariant roles == first_roles(shapes, row, old has_entry, notation)
    invariant has_entry == (old has_entry or roles.has(:first_line))
    invariant notation.starts_page(row) or above == lines_above(shapes, row, notation)

    if notation.starts_page(row) { above = 0 }
    is_in_body = above >= notation.head_lines and below[row] >= notation.foot_lines
    role = role_of(shape, is_in_body, has_entry)
    roles.push(role)
    if role is :first_line { has_entry = true }
    if shape is not :blank { above += 1 }
  }

  roles
}

table role_of(shape: Shape, is_in_body: Bool, has_entry: Bool) -> Role {
  :indented           | true | true => :turnover
  :indented or :plain | true | _    => :first_line
  _                   | _    | _    => :passed_over
}

// For each line, how many of those below it on its page aren't blank.
fn count_below(shapes: [Shape], notation: Notation) -> List<Int> {
  claim result.size == shapes.size
    and every row, count in result { count == lines_below(shapes, row, notation) }

  var counts = List.filled(shapes.size, 0), count = 0
  for row, shape in reverse shapes {
    invariant count == lines_below(shapes, row - 1, notation)

    counts[row] = count
    if shape is not :blank { count += 1 }
    if notation.starts_page(row) { count = 0 }
  }

  counts
}
