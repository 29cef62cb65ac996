import ./helpers { all_cells }

test "every cell has a number of its own, and no number is skipped" {
  radius = each(0..=41)
  numbers = all_cells(radius).map(cell => cell.number(radius))
  expect numbers.sorted() == List.filled_by(cell_count(radius), i => i)
}

test "the orbits add up to the whole grid" (radius: Radius) {
  expect OrbitKind.all.sum(kind => kind.orbit_count(radius) * kind.cell_count) == cell_count(radius)
  expect OrbitKind.all.sum(kind => kind.orbit_count(radius)) == orbit_count(radius)
}

test "a cell's number leads back to its place" {
  radius = each(0..=12)
  for cell in all_cells(radius) {
    expect Place.of(cell.number(radius), radius) == cell.place(radius)
  }
}

test "the order of the cells, worked by hand" {
  expect Cell { q: 0, r: 0 }.number(3) == 0

  // The spines.
  expect Cell { q: 1, r: 0 }.number(3) == 1
  expect Cell { q: 0, r: 1 }.number(3) == 2
  expect Cell { q: 1, r: -1 }.number(3) == 6
  expect Cell { q: 3, r: 0 }.number(3) == 13

  // The seams.
  expect Cell { q: 1, r: 1 }.number(3) == 19
  expect Cell { q: 2, r: -1 }.number(3) == 24

  // The sectors.
  expect Cell { q: 2, r: 1 }.number(3) == 25
  expect Cell { q: 1, r: 2 }.number(3) == 26
  expect Cell { q: 3, r: -1 }.number(3) == 36
}
