// Reads flakes from drawings, as `unpack` prints them or a collector types them.
//
// The text is read a byte at a time, since neither it nor any one line has to fit in memory.
import bitset { BitSet }
import io
import ./flake { Flake }
import ./grid { Cell, Radius }

const caption_word = "flake"
const longest_first_row = 65_536

// What's wrong with the first line that can't be right.
pub data Mistake { line: Size, problem: Text }

// `line` is the line that has the last byte which was read.
pub type Drawings { input: io.Reader, line: Size = 0, last_byte: u8 = '\n' }

pub fn open(path: Path) -> Drawings fails io.Error { Drawings { input: io.reader(path) } }

// Reads the next drawing's flake, or returns none if there are no more.
pub fn Drawings.next(edit self) -> Flake? fails io.Error | Mistake {
  first_mark = try @start_line()
  if not @read_caption(first_mark) {
    fail @mistake("a new drawing has to begin here, with \"{caption_word}\"")
  }

  // The flake is only made once its rows have come, since one row can promise gigabytes.
  (top, top_width) = @read_row(1, longest_first_row)
  radius = Radius(top_width - 1)
  var rows: List<BitSet> = [top]
  for r in reverse -radius..radius {
    width = 2 * radius + 1 - r.abs()
    rows.push(@read_row(width, width).0)
  }

  flake_of(rows, radius)
}

// Reads a line from its first mark on. Returns false as soon as it can't be a caption.
fn Drawings.read_caption(edit self, first_mark: u8) -> Bool fails io.Error {
  if first_mark != caption_word[0] { return false }
  for letter in caption_word.bytes[1..] {
    if @next_mark() != letter { return false }
  }

  while @next_mark() is some(mark) and mark != '\n' {}
  true
}

// Returns which of the next row's cells are ice, and how many cells it has.
fn Drawings.read_row(edit self, fewest: Size, most: Size) -> (BitSet, Size)
    fails io.Error | Mistake {
  claim if succeeds { fewest <= result.1 <= most }

  var mark = @start_line() else fail @mistake("the file ends before the drawing's last row")
  var ice = BitSet(), width: Size = 0
  while mark is '#' | '.' {
    if width == most {
      fail @mistake("this row is too long: it can only have {most} cells")
    }

    if mark == '#' { ice.add(width) }
    width += 1
    mark = @next_mark() else '\n'
  }

  if width == 0 and @read_caption(mark) {
    fail @mistake("a drawing begins before the last one has all its rows")
  }

  if mark != '\n' { fail @mistake("a row can only have # for ice and . for air") }
  if width < fewest {
    fail @mistake("this row is too short: it needs {fewest} cells, not {width}")
  }

  (ice, width)
}

// Skips blank lines, and returns the first mark after them.
fn Drawings.start_line(edit self) -> u8? fails io.Error {
  loop {
    mark = try @next_mark()
    if mark != '\n' { return mark }
  }
}

// Returns the next byte that isn't ignored, or none at the end of the text. Any line's ending, be
// it a newline, a carriage return or the two together, comes as one newline.
inline fn Drawings.next_mark(edit self) -> u8? fails io.Error {
  while @input.fill(1) > 0 {
    byte = @input.buffered()[0]
    @input.skip(1)
    previous = replace(edit @last_byte, byte)
    if previous == '\r' and byte == '\n' { continue }
    if previous is '\r' | '\n' { @line += 1 }
    if byte == '\r' { return '\n' }
    if byte is not ' ' | '\t' { return byte }
  }

  none
}

fn Drawings.mistake(self, take problem: Text) -> Mistake { Mistake { line: @line, problem } }

// The rows go from north to south, and each one's cells from the grid's western edge.
spec fn shows_ice(rows: [BitSet], cell: Cell, radius: Radius) -> Bool {
  rows.get(radius - cell.r) is some(row) and row.has(cell.q - max(-radius, -radius - cell.r))
}

fn flake_of(rows: [BitSet], radius: Radius) -> Flake {
  require rows.size == 2 * radius + 1
  claim never panics
  claim result.radius == radius
  claim every cell: Cell {
    if cell.is_on_grid(radius) {
      result.is_ice_at(cell.place(radius)) == shows_ice(rows, cell, radius)
    }
  }

  var flake = Flake.empty(radius)
  for r in -radius..radius + 1 {
    invariant is_copied_up_to(Cell { q: -radius, r }, flake, rows, radius)

    row = rows[radius - r]
    west = -radius - min(r, 0)
    for q in west..radius - max(r, 0) + 1 {
      invariant is_copied_up_to(Cell { q, r }, flake, rows, radius)

      cell = Cell { q, r }
      prove every other: Cell {
        if other.is_on_grid(radius) and other != cell { other.place(radius) != cell.place(radius) }
      } by {
        if other.is_on_grid(radius) and other != cell { grid.places_differ(other, cell, radius) }
      }

      if row.has(q - west) { flake.flip_at(cell.place(radius)) }
    }
  }

  flake
}

// Whether the flake has the rows' ice to the south of this cell and due west of it, and no other.
spec fn is_copied_up_to(next: Cell, flake: Flake, rows: [BitSet], radius: Radius) -> Bool {
  flake.radius == radius and every cell: Cell {
    if cell.is_on_grid(radius) {
      flake.is_ice_at(cell.place(radius))
        == ((cell.r < next.r or (cell.r == next.r and cell.q < next.q))
          and shows_ice(rows, cell, radius))
    }
  }
}
