import cursor

fn encoded(flaws: [Size], radius: Radius) -> List<u8> {
  var out = List<u8>()
  write(edit out, flaws, radius)
  out
}

type CutShort {}

// Returns the flaws and the list's size.
fn read(bytes: [u8], radius: Radius) -> (List<Size>, Int) {
  list = extent(bytes, 0, radius) else fail CutShort {}
  if list.end > bytes.size { fail CutShort {} }
  var flaws: List<Size> = List.filled(list.count, 7)  // What was here must not matter.
  read_numbers(edit flaws, bytes[list.numbers_start..], radius)
  (flaws, list.end)
}

fn decoded(bytes: [u8], radius: Radius) -> List<Size> { read(bytes, radius).0 }

// The plain version reads a field at a time, and only from the list's own bytes.
fn plainly_read(bytes: [u8], radius: Radius) -> (List<Size>, Int) {
  var input = cursor.new(bytes)
  cell_count = grid.cell_count(radius)
  count = input.varint_size()
  if count > cell_count or input.position() != count_size(count) { fail Invalid {} }

  width = plain_low_width(count, radius)
  var reader = low_bits.reader(input.bytes(numbers_size(count, radius)))
  var flaws = List<Size>(), high = 0
  for _ in 0..count {
    rise = reader.unary()
    if rise > ((cell_count - 1) >> width) - high { fail Invalid {} }
    high += rise
    flaw = (high << width) + reader.unsigned(width)
    if flaw >= cell_count or (flaws.last() is some(last) and flaw <= last) { fail Invalid {} }
    flaws.push(flaw)
  }

  (flaws, input.position())
}

fn plain_low_width(count: Size, radius: Radius) -> LowWidth {
  last_cell = grid.cell_count(radius) - 1
  for width in 0..32 {
    if (last_cell >> width).ceil_div(2) <= count { return width }
  }

  32
}

fn expect_plain_reading(bytes: [u8], radius: Radius) {
  fast: (List<Size>, Int)? = read(bytes, radius) catch _ { none }
  plain: (List<Size>, Int)? = plainly_read(bytes, radius) catch _ { none }
  expect fast == plain
}

test "the format, worked by hand" {
  expect encoded([], 3) == [0]

  // With 37 cells and two flaws, the width is 3. So 5 is written as 1 101, and 18 as 001 010.
  expect encoded([5, 18], 3) == [2, 0b0_100_101_1, 0b01]
}

test "reading undoes writing, and takes the bytes that size says" (
  picks: List<u64>,
  radius: Radius,
) {
  var flaws: List<Size> = picks.map(pick => Size(pick % u64(grid.cell_count(radius)))).sorted()
  flaws.dedup()
  bytes = encoded(flaws, radius) + [0xff]
  expect read(bytes, radius) == (flaws, size(flaws.size, radius))
  expect bytes.size == size(flaws.size, radius) + 1
}

test "the first cell, the last cell and every cell can be flaws" {
  for radius in [0, 1, 40, 65_535] {
    for flaw in [0, grid.cell_count(radius) - 1] {
      expect decoded(encoded([flaw], radius), radius) == [flaw]
    }
  }

  every_cell: List<Size> = List.filled_by(grid.cell_count(80), i => i)
  expect decoded(encoded(every_cell, 80), 80) == every_cell
}

test "more flaws never take fewer bytes" {
  radius = each(0, 1, 2, 7, 40)
  expect List.filled_by(grid.cell_count(radius) + 1, count => size(count, radius)).is_sorted()
}

test "an impossible list is refused" {
  expect decoded([38], 3) fails Invalid {}  // There are more flaws than cells.
  expect decoded([0x80, 0], 3) fails Invalid {}  // The count is padded.
  expect decoded([0x80, 0x80, 0], 3) fails Invalid {}  // So is this one.
  expect decoded([2, 0b101_1_101_1, 0], 3) fails Invalid {}  // Cell 5 is listed twice.
  expect decoded([2, 0b0000_101_1, 0b101_1], 3) fails Invalid {}  // Cell 37 is off the grid.
  expect decoded([2, 0b0000_101_1, 0b000_10], 3) fails Invalid {}  // So is cell 40.
  expect decoded([2, 0b0_100_101_1], 3) fails CutShort {}
}

test "the width is the plain version's" (pick: u64, shift: u8, radius: Radius) {
  count = Size((pick >> (shift % 64)) % u64(grid.cell_count(radius) + 1))
  expect low_width(count, radius) == plain_low_width(count, radius)
}

test "the width is the plain version's for every count on small grids" {
  for radius in 0..=40 {
    for count in 0..=grid.cell_count(radius) {
      expect low_width(count, radius) == plain_low_width(count, radius)
    }
  }
}

test "any bytes are read or refused as the plain version does" (bytes: List<u8>, radius: Radius) {
  expect_plain_reading(bytes, radius)
}

test "so is a list with a long gap, whichever bit is flipped and whatever follows it" {
  radius = each(9, 40, 65_535)
  last = grid.cell_count(radius) - 1
  flaws: List<Size> = List.filled_by(45, i => if i < 22 { i } else { last - 44 + i })
  var bytes = encoded(flaws, radius) + List.filled(9, each(u8(0), 0xff))
  expect decoded(bytes, radius) == flaws
  for bit in 0..8 * bytes.size {
    bytes[bit / 8] ^= u8(1) << (bit % 8)
    expect_plain_reading(bytes, radius)
    bytes[bit / 8] ^= u8(1) << (bit % 8)
  }
}
