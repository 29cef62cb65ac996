import ./grid
import ./helpers { SmallRadius }
import ./model
import ./samples { Sample }

fn Folded.unfold(self, radius: Radius) -> Flake { unfold(@symmetry, @wedge, @flaws, radius) }

test "unfolding undoes folding" (sample: Sample, radius: SmallRadius, symmetry: Symmetry) {
  flake = sample.flake(radius)
  expect fold(flake, symmetry).unfold(radius) == flake
}

test "the vote matches the model's" (sample: Sample, radius: SmallRadius, symmetry: Symmetry) {
  flake = sample.flake(radius)
  expected = model.elect(flake, symmetry)
  folded = fold(flake, symmetry)
  expect folded.flaws == expected.flaws
  expect folded.wedge.size == (expected.wedge_cells + 7) / 8
  expect count_flaws(flake)[Int(symmetry)] == expected.flaws.size
}

test "a lone cell comes back from the centre, a mirror line or anywhere else" {
  symmetry = each(Symmetry.all)
  for number in 0..grid.cell_count(5) {
    var flake = Flake.empty(5)
    flake.flip(number)
    expect fold(flake, symmetry).unfold(5) == flake
  }
}

test "no other wedge leaves fewer flaws, trying all of them on a small flake" (sample: Sample) {
  flake = sample.flake(3)

  // These two have wedges of six and seven cells, which fit in one byte.
  for symmetry in [Symmetry.full, :six_turns] {
    flaw_count = fold(flake, symmetry).flaws.size
    for byte in 0..128 {
      rival = Folded { symmetry, wedge: [u8(byte)], flaws: [] }.unfold(3)
      differences = List.filled_by(grid.cell_count(3), n => Int(rival.is_ice(n) != flake.is_ice(n)))
      expect differences.sum() >= flaw_count
    }
  }
}
