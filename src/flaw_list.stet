// Encodes a flake's flaws, as a count in LEB128 and then the cells' numbers in an Elias-Fano code.
//
// Each number is split into a high part and `low_width` low bits. It's written as the rise in the
// high part (that many zeros and a one) and then the low bits, lowest first. Zeros pad the list to
// the size that it would have if it ended at the grid's last cell. So a list's size depends on how
// many flaws it has and not on where they are, and turning a flake can't change what they cost.
import cursor { Cursor }
import leb128
import cursor/low_bits
import ./grid { Radius }

pub type Invalid {}

type LowWidth = Int where 0 <= it <= 32

// How many bytes `write` takes for this many flaws.
pub fn size(count: Size, radius: Radius) -> Size {
  require count <= grid.cell_count(radius)

  count_size(count) + numbers_size(count, radius)
}

// The flaws have to be cells of the grid, in rising order.
pub fn write(edit out: List<u8>, flaws: [Size], radius: Radius) {
  end = out.size + size(flaws.size, radius)
  leb128.put(edit out, u64(flaws.size))

  width = low_width(flaws.size, radius)
  var writer = low_bits.Writer(), high = 0
  for flaw in flaws {
    writer.unary(u32((flaw >> width) - high))
    writer.put(flaw, width)
    high = flaw >> width
  }

  out.append(writer.finish())
  out.grow_by(end - out.size, 0)
}

pub fn read(edit input: Cursor, radius: Radius) -> List<Size> {
  claim never panics

  // Whatever the bytes, each flaw is a cell of the grid, and none is listed twice.
  claim if succeeds {
    every flaw in result { flaw < grid.cell_count(radius) }
  }

  claim if succeeds {
    every i in 1..result.size { result[i - 1] < result[i] }
  }

  cell_count = grid.cell_count(radius)
  start = input.position()
  count = input.varint_size()
  if count > cell_count or input.position() - start != count_size(count) { fail Invalid {} }

  width = low_width(count, radius)
  var reader = low_bits.reader(input.bytes(numbers_size(count, radius)))
  var flaws = List<Size>(), high = 0
  for _ in 0..count {
    rise = reader.unary()
    if rise > ((cell_count - 1) >> width) - high { fail Invalid {} }
    high += rise
    flaw = (high << width) + reader.unsigned(width)
    if flaw >= cell_count or (flaws.last() is some(last) and flaw <= last) { fail Invalid {} }
    flaws.push(flaw)
  }

  flaws
}

fn count_size(count: Size) -> Size { max(u64(count).bit_width(), 1).ceil_div(7) }

fn numbers_size(count: Size, radius: Radius) -> Size {
  require count <= grid.cell_count(radius)

  if count == 0 { return 0 }
  width = low_width(count, radius)
  (count * (width + 1) + ((grid.cell_count(radius) - 1) >> width)).ceil_div(8)
}

// The width that makes the list shortest. One more low bit costs a bit for each flaw, and halves
// the zeros in the high parts.
fn low_width(count: Size, radius: Radius) -> LowWidth {
  last_cell = grid.cell_count(radius) - 1
  for width in 0..32 {
    if (last_cell >> width).ceil_div(2) <= count { return width }
  }

  32
}
