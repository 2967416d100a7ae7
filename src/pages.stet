// Says which lines of a printed page are entries, and which are passed over.
import ./notation { Notation, form_feed }

pub type Role =
  | passed_over  // It's blank or ruled, or is a head, a foot or a heading.
  | first_line   // An entry starts on it.

// What a line looks like, wherever it stands on its page.
pub type Shape = blank | ruled_or_heading | plain

pub fn shape_of(line: Str, notation: Notation) -> Shape {
  if line.is_blank() { return :blank }
  if notation.passes_over(line) { :ruled_or_heading } else { :plain }
}

// Returns a role for each line of each section, which is the text between two form feeds.
pub fn find_roles(list: Str, notation: Notation) -> List<List<Role>> {
  list.split_text(form_feed).map(section => {
    assign_roles(section.split_text("\n").map(line => shape_of(line, notation)), notation)
  })
}

fn assign_roles(shapes: [Shape], notation: Notation) -> List<Role> {
  below = count_below(shapes, notation)
  var roles = List<Role>(), above = 0
  for row, shape in shapes {
    if notation.starts_page(row) { above = 0 }
    is_in_body = above >= notation.head_lines and below[row] >= notation.foot_lines
    roles.push(if is_in_body and shape is :plain { :first_line } else { :passed_over })
    if shape is not :blank { above += 1 }
  }

  roles
}

// For each line, how many of those below it on its page aren't blank.
fn count_below(shapes: [Shape], notation: Notation) -> List<Int> {
  var counts = List.filled(shapes.size, 0), count = 0
  for row, shape in reverse shapes {
    counts[row] = count
    if shape is not :blank { count += 1 }
    if notation.starts_page(row) { count = 0 }
  }

  counts
}
