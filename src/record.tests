import ./helpers { SmallRadius, all_cells, flake_with, ice_of }
import ./model
import ./samples { Sample }

// Folds one flake by its cheapest symmetry, in lists of its own.
pub fn compress(flake: Flake) -> Folded {
  var folded = Folded.empty()
  Layout(flake.radius).compress(flake, wedge.survey_of(flake), edit folded)
  folded
}

fn encoded(folded: Folded, radius: Radius) -> List<u8> {
  var out = List<u8>()
  write(edit out, folded, radius)
  out
}

test "reading undoes writing" (sample: Sample, radius: SmallRadius, symmetry: Symmetry) {
  flake = sample.flake(radius)
  folded = wedge.fold(flake, symmetry)
  bytes = encoded(folded, radius)
  layout = Layout(radius)
  expect layout.unfold(bytes) == [flake]
  expect layout.check(bytes) == [Summary.of(folded)]
  expect layout.size(Summary.of(folded)) == bytes.size
  expect layout.measure(bytes + bytes + bytes[..bytes.size - 1]) == (2, 2 * bytes.size)
  expect layout.check(bytes[..bytes.size - 1]) fails Invalid {}
}

test "the symmetry kept is the first of those that write fewest bytes" (
  sample: Sample,
  radius: SmallRadius,
) {
  flake = sample.flake(radius)
  chosen = compress(flake)
  chosen_size = encoded(chosen, radius).size
  for other in Symmetry.all {
    other_size = encoded(wedge.fold(flake, other), radius).size
    expect other_size >= chosen_size
    expect other_size > chosen_size or Int(other) >= Int(chosen.symmetry)
  }
}

test "each symmetry is found beneath a few blemishes" {
  symmetry = each(Symmetry.all)
  flake = Sample { symmetry, seed: 1, blemishes: [100, 200] }.flake(9)
  expect compress(flake).symmetry == symmetry
}

test "the flaws cost the same whichever way up a flake lies" (sample: Sample, radius: SmallRadius) {
  flake = sample.flake(radius)
  for move in model.moves(:full) { expect flaw_bytes(moved(flake, move)) == flaw_bytes(flake) }
}

// A mirror on a spine has a larger wedge than one on a seam, so if they tie, their flaws differ in
// cost. Generated samples seldom tie, so these flakes have blemishes that suit one or the other.
test "a tie between mirrors falls the same whichever way up a flake lies" {
  var flake = Sample { symmetry: :two_mirrors_60, seed: 1, blemishes: [] }.flake(40)
  for i, cell in all_cells(40).filter(cell => cell.q > cell.r > 0) {
    mirror: Symmetry = if i < 191 { :mirror_60 } else { :mirror_150 }
    for image in model.images(cell, model.moves(mirror)) { flake.flip(image.number(40)) }
  }

  sizes =
    [Symmetry.mirror_60, :mirror_150].map(mirror => encoded(wedge.fold(flake, mirror), 40).size)
  expect sizes.all(tied => tied == encoded(compress(flake), 40).size)
  for move in model.moves(:full) { expect flaw_bytes(moved(flake, move)) == flaw_bytes(flake) }
}

fn flaw_bytes(flake: Flake) -> Size { flaw_list.size(compress(flake).flaws.size, flake.radius) }

fn moved(flake: Flake, move: model.Move) -> Flake {
  flake_with(ice_of(flake).map(cell => move.apply(cell)), flake.radius)
}
