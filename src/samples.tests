// Generated flakes for tests. They're noise with a symmetry and some flaws, so they try patterns
// that no grown flake has.
import random
import ./flake { Flake }
import ./grid { Radius }
import ./helpers { all_cells }
import ./model
import ./symmetry { Symmetry }

pub data Sample { symmetry: Symmetry, seed: u16, blemishes: List<u16> }

pub fn Sample.flake(self, radius: Radius) -> Flake {
  var flake = Flake.empty(radius), rng = random.new(@seed)
  moves = model.moves(@symmetry)
  for cell in all_cells(radius) {
    if rng.chance(0.5) {
      for image in model.images(cell, moves) { flake.flip(image.number(radius)) }
    }
  }

  for blemish in @blemishes { flake.flip(Int(blemish) % grid.cell_count(radius)) }
  flake
}
