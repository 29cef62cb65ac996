// A snowflake: which of a grid's cells are ice.
import ./grid { Cell, Radius }

// There's a bit for each cell, in the order of their numbers, and any spare bits are zeros.
pub type Flake { pub readonly radius: Radius, bits: List<u8> }
  where bits.size == grid.cell_count(radius).ceil_div(8)

pub fn Flake.empty(radius: Radius) -> Flake {
  Flake { radius, bits: List.filled(grid.cell_count(radius).ceil_div(8), u8(0)) }
}

pub fn Flake.is_ice(self, number: Size) -> Bool {
  require number < grid.cell_count(@radius)

  (@bits[number / 8] >> (number % 8)) & 1 == 1
}

// Turns ice to air, or air to ice.
pub fn Flake.flip(edit self, number: Size) {
  require number < grid.cell_count(@radius)

  @bits[number / 8] ^= u8(1) << (number % 8)
}

// Draws the flake from north to south, a line at a time, with # for ice and . for air.
pub fn Flake.draw<E>(self, add: fn([u8]) fails E) {
  var line = List<u8>()
  for r in reverse -@radius..@radius + 1 {
    line.clear()
    line.grow_by(r.abs(), ' ')
    last = @radius - max(r, 0)
    for q in -@radius - min(r, 0)..=last {
      line.push(if @is_ice(Cell { q, r }.number(@radius)) { '#' } else { '.' })
      line.push(if q == last { '\n' } else { ' ' })
    }

    add(line)
  }
}
