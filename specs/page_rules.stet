// What role each line of a list has, by the rules for printed pages. None of this is ever run.
import ../src/notation { Notation }
import ../src/pages { Role, Shape, shape_of }
import ./reading { lines_of, sections_of, starts_page }

// The text between two form feeds, with a role for each of its lines.
pub data Section { text: List<u8>, roles: ProofOnly<List<Role>> }

pub spec fn sections_in(list: [u8], notation: Notation) -> [Section] {
  opaque

  claim result.size == sections_of(list).size and every i, section in result {
    section.text == sections_of(list)[i]
      and section.roles == roles_for(shapes_of(list, notation), notation)[i]
  }

  claim notation.turnover_indent is not none
    or every section in result { not section.roles.has(:turnover) }

  roles = roles_for(shapes_of(list, notation), notation)
  range_list(0, roles.size).map(i => Section {
    text: sections_of(list).get(i) else [],
    roles: proof_only(roles.get(i) else []),
  })
}

pub spec fn shapes_of(list: [u8], notation: Notation) -> [[Shape]] {
  sections_of(list).map(section => shapes_in(section, notation))
}

pub spec fn shapes_in(section: [u8], notation: Notation) -> [Shape] {
  lines_of(section).map(line => line_shape(line, notation))
}

pub spec fn line_shape(line: [u8], notation: Notation) -> Shape {
  opaque

  claim if result is :indented { notation.turnover_indent is not none }

  if is_utf8(line) { shaped(line, notation) else :blank } else { :blank }
}

// To a proof, this is none if its call doesn't return.
fn shaped(line: Str, notation: Notation) -> Shape? { shape_of(line, notation) }

pub spec fn roles_for(sections: [[Shape]], notation: Notation) -> [[Role]] {
  decreases sections.size
  claim result.size == sections.size
  claim every i, roles in result { sections[i].has(:indented) or not roles.has(:turnover) }

  last = sections.last() else return []
  earlier = roles_for(sections[..sections.size - 1], notation)
  earlier + [first_roles(last, last.size, has_entries(earlier), notation)]
}

pub spec fn has_entries(sections: [[Role]]) -> Bool {
  any roles in sections { roles.has(:first_line) }
}

// The roles of a section's first lines. has_entry says whether any earlier section has an entry.
pub spec fn first_roles(
  shapes: [Shape],
  count: Int,
  has_entry: Bool,
  notation: Notation,
) -> [Role] {
  decreases count
  claim shapes.has(:indented) or not result.has(:turnover)

  shape = shapes.get(count - 1) else return []
  earlier = first_roles(shapes, count - 1, has_entry, notation)
  is_head = lines_above(shapes, count - 1, notation) < notation.head_lines
  is_foot = lines_below(shapes, count - 1, notation) < notation.foot_lines
  if is_head or is_foot or shape is :blank | :ruled_or_heading { return earlier + [:passed_over] }
  if shape is :indented and (has_entry or earlier.has(:first_line)) { return earlier + [:turnover] }
  earlier + [:first_line]
}

// How many lines that aren't blank are above this row on its page.
pub spec fn lines_above(shapes: [Shape], row: Int, notation: Notation) -> Int {
  decreases row
  claim result >= 0

  shape = shapes.get(row - 1) else return 0
  if starts_page(row, notation) { return 0 }
  lines_above(shapes, row - 1, notation) + if shape is :blank { 0 } else { 1 }
}

pub spec fn lines_below(shapes: [Shape], row: Int, notation: Notation) -> Int {
  decreases shapes.size - row
  claim result >= 0

  shape = shapes.get(row + 1) else return 0
  if starts_page(row + 1, notation) { return 0 }
  lines_below(shapes, row + 1, notation) + if shape is :blank { 0 } else { 1 }
}
