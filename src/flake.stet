// A snowflake: which of a grid's cells are ice.
import cursor/low_bits
import ./grid { Cell, OrbitKind, Radius }

// There's a bit for each cell, in the order of their numbers, and any spare bits are zeros.
pub type Flake { pub readonly radius: Radius, bits: List<u8> }
  where bits.size == grid.cell_count(radius).ceil_div(8)

pub fn Flake.empty(radius: Radius) -> Flake {
  Flake { radius, bits: List.filled(grid.cell_count(radius).ceil_div(8), u8(0)) }
}

// Asks `next_pattern` for each orbit's ice in turn, with the orbit's first cell in the lowest bit.
pub inline fn Flake.from_orbits(radius: Radius, next_pattern: fn(OrbitKind) -> u16) -> Flake {
  var writer = low_bits.Writer()
  for kind in OrbitKind.all {
    for _ in 0..kind.orbit_count(radius) { writer.put(next_pattern(kind), kind.cell_count) }
  }

  Flake { radius, bits: writer.finish() }
}

// Calls `visit` with the first cell's number and the pattern of ice, for each orbit of one kind.
pub inline fn Flake.each_orbit(self, kind: OrbitKind, visit: fn(Size, u16)) {
  start = kind.first_cell(@radius)
  mask = (u64(1) << kind.cell_count) - 1
  for orbit in 0..kind.orbit_count(@radius) {
    first = start + orbit * kind.cell_count
    visit(first, u16(low_bits.peek_at(@bits, first) & mask))
  }
}

pub fn Flake.is_ice(self, number: Size) -> Bool {
  require number < grid.cell_count(@radius)

  (@bits[number / 8] >> (number % 8)) & 1 == 1
}

pub fn Flake.freeze(edit self, number: Size) {
  require number < grid.cell_count(@radius)

  @bits[number / 8] |= u8(1) << (number % 8)
}

// Turns ice to air, or air to ice.
pub fn Flake.flip(edit self, number: Size) {
  require number < grid.cell_count(@radius)

  @bits[number / 8] ^= u8(1) << (number % 8)
}

// Draws the flake from north to south, a line at a time, with # for ice and . for air.
pub fn Flake.draw<E>(self, add: fn([u8]) fails E) {
  var line = List<u8>()
  for r in reverse -@radius..@radius + 1 {
    line.clear()
    line.grow_by(r.abs(), ' ')
    last = @radius - max(r, 0)
    for q in -@radius - min(r, 0)..=last {
      line.push(if @is_ice(Cell { q, r }.number(@radius)) { '#' } else { '.' })
      line.push(if q == last { '\n' } else { ' ' })
    }

    add(line)
  }
}
