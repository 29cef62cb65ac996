// Grows a winter quickly, and gives the same flakes as `growth.grow`.
import random
import ./batches { Batch }
import ./flake { Flake }
import ./grid { Radius }
import ./growth
import ./stencils { Stencils }

// The tables grow with the cube of the radius, so larger flakes are grown the plain way.
const max_radius = 126

pub type Nursery { seed: u64, pub readonly radius: Radius, tables: Stencils? }

pub fn Nursery.new(seed: u64, radius: Radius) -> Nursery {
  Nursery { seed, radius, tables: if radius <= max_radius { Stencils(radius) } else { none } }
}

// Calls `visit` with each of the batch's flakes in turn.
pub inline fn Nursery.grow(self, batch: Batch, visit: fn(Flake)) {
  end = batch.first + batch.count
  some(tables) = @tables else {
    for index in batch.first..end { visit(growth.grow(@seed, index, @radius)) }
    return
  }

  var flake = Flake.empty(@radius)
  for index in batch.first..end {
    var rng = random.stream(@seed, index)
    weather = growth.choose_weather(edit rng)
    tables.grow(edit flake, edit rng, weather)
    growth.blemish(edit flake, edit rng)
    visit(flake)
  }
}

pub fn Nursery.list(self, batch: Batch) -> List<Flake> {
  // This saves copying a flake that may be huge.
  if @tables is none {
    return List.filled_by(batch.count, i => growth.grow(@seed, batch.first + i, @radius))
  }

  var flakes = List<Flake>()
  @grow(batch, flake => flakes.push(flake))
  flakes
}
