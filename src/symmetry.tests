import ./grid { Cell }
import ./helpers { all_cells }
import ./model

// Its orbit has twelve cells, so no two moves carry it to the same place.
const probe = Cell { q: 2, r: 1 }

test "the table has each symmetry of the grid exactly once" {
  all_moves = model.moves(:full)
  var group_count = 0
  for subset in 1..1 << 12 {
    var moves = List<model.Move>()
    for i, move in all_moves {
      if (subset >> i) & 1 == 1 { moves.push(move) }
    }

    places = Set.of(model.images(probe, moves))
    if places.all(place => moves.all(move => places.has(move.apply(place)))) {
      group_count += 1
      expect Symmetry.all.count(each => Set.of(model.images(probe, model.moves(each))) == places)
        == 1
    }
  }

  expect Symmetry.all.size == group_count
}

test "the strongest symmetries come first" {
  expect Symmetry.all.map(symmetry => -model.moves(symmetry).size).is_sorted()
}

test "the wedge is copied once for each move" {
  expect Symmetry.all.all(symmetry => symmetry.copies() == model.moves(symmetry).size)
}

test "a team is the cells that the symmetry's moves carry to each other" {
  symmetry = each(Symmetry.all)

  // These are the first cells of an orbit of each kind, when the radius is 3.
  for (kind, first) in [(OrbitKind.centre, 0), (:spine, 1), (:seam, 19), (:sector, 25)] {
    var expected = List<u16>()
    cells = all_cells(3).sorted_by(cell => cell.number(3))
    for cell in cells[first..first + kind.cell_count] {
      images = model.images(cell, model.moves(symmetry))
      expected.push_unique(u16(images.sum(image => 1 << (image.number(3) - first))))
    }

    expect symmetry.teams(kind) == expected
  }
}

// The symmetry that a flake has after a move, if it had this one before.
fn moved(symmetry: Symmetry, move: model.Move) -> Symmetry {
  images = Set.of(model.images(probe, model.moves(symmetry)).map(image => move.apply(image)))
  Symmetry.all.first_where(
    other => Set.of(model.images(move.apply(probe), model.moves(other))) == images
  ) else panic("the table has every symmetry")
}

// A tie goes to the earlier symmetry. So if another stood between two turned copies, turning a
// flake could change which kind it keeps, and so what its flaws cost.
test "turned copies of a symmetry stand together in the table, and have as many teams" {
  symmetry = each(Symmetry.all)
  copies = Set.of(model.moves(:full).map(move => Int(moved(symmetry, move)))).keys().sorted()
  expect copies == List.filled_by(copies.size, i => copies[0] + i)
  for position in copies {
    for kind in OrbitKind.all {
      expect Symmetry.all[position].teams(kind).size == symmetry.teams(kind).size
    }
  }
}
