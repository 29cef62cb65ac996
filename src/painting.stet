// Draws many flakes at once, and gives the same text as `Flake.draw`.
//
// The costly part of drawing is to move each cell from its orbit to its spot in the picture. That
// move is the same for every flake. So sixteen flakes are stacked, with a bit for each in a cell's
// word, and are moved together. Each picture is then one vector pass over the stack.
import ./flake { Flake, pattern_count }
import ./grid { Cell, Radius }

part proofs/painting

// Beyond this radius a picture takes megabytes, so it's drawn a line at a time instead.
const max_radius = 500

const stack_height = 16

// A batch's pictures should stay in a core's own cache until they're printed.
const batch_bytes = 384 * 1024

const row_size = 32
type Row = [u16; row_size]

pub type Painter {
  radius: Radius,
  blank: List<u8>,     // the picture of a flake without ice
  sources: List<u32>,  // for each cell in drawing order, its position in the words of `stack`
}
  claim @radius <= max_radius and @sources.size == grid.cell_count(@radius)
  claim @blank.size == picture_size(@radius)
  claim every source in @sources { source < 12 * pattern_count(@radius) }

fn picture_size(radius: Radius) -> Size { 2 * grid.cell_count(radius) + radius * (radius + 1) }

// Returns none if the flakes are too large.
pub fn Painter.of(radius: Radius) -> Painter? {
  claim never panics
  claim if result is some(painter) { painter.radius == radius }

  if radius > max_radius { return none }

  var blank = List<u8>(), sources = List<u32>()
  for line in 0..2 * radius + 1 {
    invariant sources.size == cells_in(line, radius)
      and blank.size == 2 * sources.size + indents(line, radius)

    r = radius - line
    first = -radius - min(r, 0)
    blank.grow_by(r.abs(), ' ')
    for q in first..radius - max(r, 0) + 1 {
      invariant sources.size == cells_in(line, radius) + q - first
        and blank.size == 2 * sources.size + indents(line + 1, radius)

      place = Cell { q, r }.place(radius)
      row = 12 * (place.orbit / row_size) + place.member
      sources.push(u32(row * row_size + place.orbit % row_size))
      blank.extend(". ")
    }

    blank[blank.size - 1] = '\n'
  }

  proof lines_fit(2 * radius + 1, radius)
  Painter { radius, blank, sources }
}

// How many flakes are best painted in one call.
pub fn batch_size(radius: Radius) -> Size {
  count = max(batch_bytes / (picture_size(radius) + longest_caption), 1)
  if count > stack_height { count.round_down(stack_height) } else { count }
}

pub fn caption(number: Int) -> Text { "flake {number}\n" }

const longest_caption = caption(Int.max_value()).size

// Draws each flake under its caption.
pub fn Painter.paint(self, edit out: List<u8>, first_number: Size, flakes: [Flake]) {
  require flakes.all(flake => flake.radius == @radius)
  claim never panics

  var canvas = List.filled(@blank.size, u8(0))
  var words = List.filled(12 * pattern_count(@radius), u16(0))
  out.reserve_exact(min(flakes.size, batch_size(@radius)) * (@blank.size + longest_caption))
  for first in 0..flakes.size by stack_height {
    layers = flakes[first..].first_items(stack_height)
    stack(layers, edit words)
    @lay_out(words, edit canvas)
    for layer in 0..layers.size {
      out.extend(caption(first_number + first + layer))
      develop(edit out, @blank[..@blank.size - 1], canvas[layer / 8..], u8(1) << (layer % 8))
      out.push('\n')
    }
  }
}

// Gives each cell a word, with a bit for each flake. For every 32 orbits there are twelve rows of
// words: one for the orbits' first cells, one for their second cells, and so on.
simd fn stack(layers: [Flake], edit words: [u16]) {
  require 1 <= layers.size <= stack_height
  proved require every layer in layers { words.size == 12 * layer.patterns.size }
  claim never panics

  for position in 0..words.size / (12 * row_size) {
    first = position * row_size
    var rows: [Row; 16] = [[u16(0); row_size]; 16]
    for layer in 0..16 {
      if layer < layers.size {
        patterns = layers[layer].patterns[first..first + row_size]
        for k in 0..row_size { rows[layer][k] = patterns[k] }
      }
    }

    swap_bits(edit rows, 8, 0x00ff)
    swap_bits(edit rows, 4, 0x0f0f)
    swap_bits(edit rows, 2, 0x3333)
    swap_bits(edit rows, 1, 0x5555)
    edit stacked = words[12 * first..12 * first + 12 * row_size]
    for member in 0..12 {
      for k in 0..row_size { stacked[member * row_size + k] = rows[member][k] }
    }
  }
}

// One of the four stages of transposing 16 by 16 bits, in each lane of the rows.
inline fn swap_bits(edit rows: [Row; 16], distance: Int, mask: u16) {
  require 1 <= distance <= 8

  for pair in 0..8 {
    low = pair + pair / distance * distance
    for k in 0..row_size {
      (a, b) = (rows[low][k], rows[low + distance][k])
      rows[low][k] = (a & mask) | ((b <<% distance) & ~mask)
      rows[low + distance][k] = ((a >> distance) & mask) | (b & ~mask)
    }
  }
}

// Puts each cell's word where the picture has that cell's character and the one after it.
fn Painter.lay_out(self, words: [u16], edit canvas: [u8]) {
  proved require words.size == 12 * pattern_count(@radius) and canvas.size == @blank.size
  claim never panics

  var spot = 0, cell = 0
  for r in -@radius..=@radius {
    invariant cell >= 0
      and cell == cells_in(r + @radius, @radius)
      and spot == 2 * cell + indents(r + @radius, @radius)

    proof lines_fit(r + @radius + 1, @radius)
    width = 2 * @radius + 1 - r.abs()
    spot += r.abs()
    edit line = canvas[spot..spot + 2 * width]
    sources = @sources[cell..cell + width]
    var i = 0
    while i + 4 <= width {
      for k in 0..4 { line.store_le16(2 * (i + k), words[sources[i + k]]) }
      i += 4
    }

    for last in i..width { line.store_le16(2 * last, words[sources[last]]) }
    spot += 2 * width
    cell += width
  }
}

// Adds the picture of the flake that has this bit of the canvas. Between the cells, the canvas
// holds other flakes' bits. They do nothing, since spaces and newlines are less than '#'.
simd fn develop(edit out: List<u8>, blank: [u8], canvas: [u8], bit: u8) {
  require canvas.size >= blank.size

  // Rows are stored faster if they don't straddle the cache's lines.
  var at = min(out.size.round_up(64) - out.size, blank.size)
  for i in 0..at { out.push(character(blank[i], canvas[i], bit)) }
  while at + 64 <= blank.size {
    var row = [u8(0); 64]
    for k in 0..64 { row[k] = character(blank[at + k], canvas[at + k], bit) }
    out.extend(row)
    at += 64
  }

  for i in at..blank.size { out.push(character(blank[i], canvas[i], bit)) }
}

inline fn character(air: u8, stacked: u8, bit: u8) -> u8 {
  if stacked & bit != 0 { min(air, '#') } else { air }
}
