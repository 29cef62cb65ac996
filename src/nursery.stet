// Grows a winter quickly, and gives the same flakes as `growth.grow`.
import random { Rng }
import ./batches { Batch }
import ./blemishes { Attempts, Blemisher, group_size, max_radius }
import ./flake { Flake }
import ./grid { Radius }
import ./growth
import ./stencils { Stencils }

pub type Nursery { seed: u64, pub readonly radius: Radius, tables: Tables? }

type Tables { stencils: Stencils, blemisher: Blemisher }

pub fn Nursery.new(seed: u64, radius: Radius) -> Nursery {
  // The tables grow with the cube of the radius, so larger flakes are grown the plain way.
  if radius > max_radius { return Nursery { seed, radius, tables: none } }
  Nursery {
    seed,
    radius,
    tables: Tables { stencils: Stencils(radius), blemisher: Blemisher(radius) },
  }
}

// Calls `visit` with each of the batch's flakes in turn.
pub inline fn Nursery.grow(self, batch: Batch, visit: fn(Flake)) {
  end = batch.first + batch.count
  some(tables) = @tables else {
    for index in batch.first..end { visit(growth.grow(@seed, index, @radius)) }
    return
  }

  var flakes = List.filled(min(group_size, batch.count), Flake.empty(@radius))
  var rngs = List<Rng>(), attempts = List<Attempts>()
  for first in batch.first..end by group_size {
    edit group = flakes[..min(group_size, end - first)]
    rngs.clear()
    for i in 0..group.size {
      var rng = random.stream(@seed, first + i)
      weather = growth.choose_weather(edit rng)
      tables.stencils.grow(edit group[i], edit rng, weather)
      rngs.push(rng)
    }

    tables.blemisher.blemish(edit group, rngs, edit attempts)
    for flake in group { visit(flake) }
  }
}

pub fn Nursery.list(self, batch: Batch) -> List<Flake> {
  // This saves copying a flake that may be huge.
  if @tables is none {
    return List.filled_by(batch.count, i => growth.grow(@seed, batch.first + i, @radius))
  }

  var flakes = List<Flake>()
  @grow(batch, flake => flakes.push(flake))
  flakes
}
