import ./helpers { ModestRadius }
import ./record
import ./wedge

test "a seed repeats its winter, and flakes differ" {
  expect grow(7, 3, 20) == grow(7, 3, 20)
  expect grow(7, 3, 20) != grow(7, 4, 20)
  expect grow(7, 3, 20) != grow(8, 3, 20)
}

test "before its blemishes, a flake is centred and has its weather's symmetry" (
  seed: u64,
  weather: Symmetry,
  radius: ModestRadius,
) {
  var rng = random.new(seed)
  flake = grow_unblemished(edit rng, weather, radius)
  expect flake.is_ice(0)
  expect wedge.fold(flake, weather).flaws.is_empty()
}

test "blemishes are slight" {
  var rng = random.new(each(0..10))
  clean = grow_unblemished(edit rng, :full, 40)
  var flake = copy clean
  blemish(edit flake, edit rng)
  changes = List.filled_by(grid.cell_count(40), n => Int(flake.is_ice(n) != clean.is_ice(n))).sum()
  expect 0 < changes < grid.cell_count(40) / 50
}

test "a winter has a use for every symmetry, and has lopsided flakes" {
  chosen = List.filled_by(600, index => record.compress(grow(1, index, 40)).symmetry)
  expect Symmetry.all.filter(symmetry => not chosen.has(symmetry)) == []
}
