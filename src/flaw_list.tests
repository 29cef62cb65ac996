fn encoded(flaws: [Size], radius: Radius) -> List<u8> {
  var out = List<u8>()
  write(edit out, flaws, radius)
  out
}

fn decoded(bytes: [u8], radius: Radius) -> List<Size> {
  var input = cursor.new(bytes)
  read(edit input, radius)
}

test "the format, worked by hand" {
  expect encoded([], 3) == [0]

  // With 37 cells and two flaws, the width is 3. So 5 is written as 1 101, and 18 as 001 010.
  expect encoded([5, 18], 3) == [2, 0b0_100_101_1, 0b01]
}

test "reading undoes writing, and takes the bytes that size says" (
  picks: List<u64>,
  radius: Radius,
) {
  var flaws: List<Size> = picks.map(pick => Size(pick % u64(grid.cell_count(radius)))).sorted()
  flaws.dedup()
  bytes = encoded(flaws, radius) + [0xff]
  var input = cursor.new(bytes)
  expect read(edit input, radius) == flaws
  expect input.position() == size(flaws.size, radius) and input.remaining() == 1
}

test "the first cell, the last cell and every cell can be flaws" {
  for radius in [0, 1, 40, 65_535] {
    for flaw in [0, grid.cell_count(radius) - 1] {
      expect decoded(encoded([flaw], radius), radius) == [flaw]
    }
  }

  every_cell: List<Size> = List.filled_by(grid.cell_count(80), i => i)
  expect decoded(encoded(every_cell, 80), 80) == every_cell
}

test "more flaws never take fewer bytes" {
  radius = each(0, 1, 2, 7, 40)
  expect List.filled_by(grid.cell_count(radius) + 1, count => size(count, radius)).is_sorted()
}

test "an impossible list is refused" {
  expect decoded([38], 3) fails Invalid {}  // There are more flaws than cells.
  expect decoded([0x80, 0], 3) fails Invalid {}  // The count is padded.
  expect decoded([2, 0b101_1_101_1, 0], 3) fails Invalid {}  // Cell 5 is listed twice.
  expect decoded([2, 0b0000_101_1, 0b101_1], 3) fails Invalid {}  // Cell 37 is off the grid.
  expect decoded([2, 0b0000_101_1, 0b000_10], 3) fails Invalid {}  // So is cell 40.
  expect decoded([2, 0b0_100_101_1], 3) fails cursor.Error { .. }
}
