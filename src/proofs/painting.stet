// Why a picture's lines fit in it.
part of painting

// How many spaces indent the first few lines of a picture.
spec fn indents(lines: Int, radius: Radius) -> Int {
  if lines <= 0 { 0 } else { indents(lines - 1, radius) + (lines - 1 - radius).abs() }
}

// How many cells those lines have.
spec fn cells_in(lines: Int, radius: Radius) -> Int {
  lines * (2 * radius + 1) - indents(lines, radius)
}

proof fn indents_add_up(lines: Int, radius: Radius) {
  require lines >= 0
  claim 2 * indents(lines, radius)
    == radius * (radius + 1)
      + if lines <= radius {
        -(radius - lines) * (radius - lines + 1)
      } else {
        (lines - radius) * (lines - radius - 1)
      }

  if lines > 0 { indents_add_up(lines - 1, radius) }
}

proof fn lines_fit(lines: Int, radius: Radius) {
  require 0 <= lines <= 2 * radius + 1
  decreases 2 * radius + 1 - lines
  claim cells_in(lines, radius) <= grid.cell_count(radius)
    and 0 <= indents(lines, radius) <= radius * (radius + 1)
  claim if lines == 2 * radius + 1 {
    cells_in(lines, radius) == grid.cell_count(radius)
      and indents(lines, radius) == radius * (radius + 1)
  }

  indents_add_up(lines, radius)
  if lines <= 2 * radius { lines_fit(lines + 1, radius) }
}
