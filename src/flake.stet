// A snowflake: which of a grid's cells are ice.
import ./grid { Cell, OrbitKind, Place, Radius }

// Vector loops take the orbits in blocks of this many.
pub const block_size = 64

// There's a pattern for each orbit, with the orbit's first cell in the lowest bit.
pub type Flake { pub readonly radius: Radius, pub readonly patterns: List<u16> }
  claim are_patterns(@patterns, @radius)

// Any spare bits are zeros, and so are the patterns that fill up the last block.
pub spec fn are_patterns(patterns: [u16], radius: Radius) -> Bool {
  patterns.size == pattern_count(radius)
    and every orbit, pattern in patterns { pattern <= solid_pattern(orbit, radius) }
}

pub fn pattern_count(radius: Radius) -> Size { grid.orbit_count(radius).round_up(block_size) }

// The pattern in which all of an orbit's cells are ice.
pub spec fn solid_pattern(orbit: Int, radius: Radius) -> u16 {
  if orbit < grid.orbit_count(radius) { grid.kind_of(orbit, radius).solid_pattern() } else { 0 }
}

pub fn Flake.empty(radius: Radius) -> Flake {
  claim result.radius == radius
  claim every pattern in result.patterns { pattern == 0 }

  Flake { radius, patterns: List.filled(pattern_count(radius), u16(0)) }
}

// Lends the patterns to code that changes many at once. That code has to prove the type's claim.
pub inline fn Flake.raw_patterns(self) -> edit List<u16> { @patterns }

// The patterns of the orbits of one kind.
pub inline fn Flake.orbits(self, kind: OrbitKind) -> edit [u16] {
  first = kind.first_orbit(@radius)
  @patterns[first..first + kind.orbit_count(@radius)]
}

pub inline fn Flake.block(self, first: Size) -> [u16] { @patterns[first..first + block_size] }

pub fn Flake.is_ice(self, number: Size) -> Bool {
  require number < grid.cell_count(@radius)

  @is_ice_at(Place.of(number, @radius))
}

pub inline fn Flake.is_ice_at(self, place: Place) -> Bool {
  (@patterns[place.orbit] >> place.member) & 1 == 1
}

// Turns ice to air, or air to ice.
pub inline fn Flake.flip(edit self, number: Size) {
  require number < grid.cell_count(@radius)
  claim @radius == old @radius
  claim every cell in 0..grid.cell_count(@radius) {
    @is_ice(cell) == ((old self).is_ice(cell) != (cell == number))
  }

  @flip_at(Place.of(number, @radius))
}

pub inline fn Flake.flip_at(edit self, place: Place) {
  proved require place.is_on_grid(@radius)
  claim @radius == old @radius
  claim every other: Place {
    if other.is_on_grid(@radius) {
      @is_ice_at(other) == ((old self).is_ice_at(other) != (other == place))
    }
  }

  @patterns[place.orbit] ^= u16(1) << place.member
}

// Beyond its grid, a flake is all air.
pub spec fn Flake.has_ice_in(self, cell: Cell) -> Bool {
  cell.is_on_grid(@radius) and @is_ice_at(cell.place(@radius))
}

// Whether a grid of this radius has room for all the flake's ice.
pub fn Flake.fits(self, radius: Radius) -> Bool {
  radius >= @radius
    or (@orbits_fit(:spine, radius) and @orbits_fit(:seam, radius) and @orbits_fit(:sector, radius))
}

// Each kind's orbits go outward ring by ring, so a smaller grid has the first of them.
fn Flake.orbits_fit(self, kind: OrbitKind, radius: Radius) -> Bool {
  @orbits(kind)[kind.orbit_count(radius)..].all(pattern => pattern == 0)
}

// The same flake on another grid, with more rings of air around it or fewer.
pub fn Flake.resized(self, radius: Radius) -> Flake {
  require @fits(radius)
  claim never panics
  claim result.radius == radius
  claim every cell: Cell { result.has_ice_in(cell) == @has_ice_in(cell) } by {
    spec (inner, outer) = (min(@radius, radius), max(@radius, radius))
    if cell.is_on_grid(outer) { grid.places_keep_their_order(cell, inner, outer) }
  }

  var patterns = List.filled(pattern_count(radius), u16(0))
  @copy_orbits(:centre, edit patterns, radius)
  @copy_orbits(:spine, edit patterns, radius)
  @copy_orbits(:seam, edit patterns, radius)
  @copy_orbits(:sector, edit patterns, radius)
  Flake { radius, patterns }
}

// Copies the orbits of one kind that both grids have.
fn Flake.copy_orbits(self, kind: OrbitKind, edit patterns: [u16], radius: Radius) {
  first = kind.first_orbit(radius)
  count = kind.orbit_count(min(@radius, radius))
  patterns[first..first + count].copy_from(@orbits(kind)[..count])
}

// A flake that has been widened always fits its old grid, and is the same there as before.
pub proof fn narrowing_undoes_widening(flake: Flake, radius: Radius) {
  require radius >= flake.radius
  claim flake.resized(radius).fits(flake.radius)
  claim flake.resized(radius).resized(flake.radius) == flake
}

// Flakes that agree cell for cell are equal, since their spare bits are zeros.
pub proof fn cells_decide(a: Flake, b: Flake) {
  require a.radius == b.radius
  require every cell in 0..grid.cell_count(a.radius) { a.is_ice(cell) == b.is_ice(cell) }
  claim a == b

  prove every orbit, pattern in a.patterns { pattern == b.patterns[orbit] } by {
    prove pattern <= solid_pattern(orbit, a.radius)
      and b.patterns[orbit] <= solid_pattern(orbit, a.radius)
    prove every member in 0..12 {
      has_bit(pattern, member) == has_bit(b.patterns[orbit], member)
    } by {
      spec place = Place { orbit, member }
      if place.is_on_grid(a.radius) { grid.number_leads_back(place, a.radius) }
    }
  }
}

// Draws the flake from north to south, a line at a time, with # for ice and . for air.
pub fn Flake.draw<E>(self, add: fn([u8]) fails E) {
  claim never panics

  var line = List<u8>()
  for r in reverse -@radius..@radius + 1 {
    line.clear()
    line.grow_by(r.abs(), ' ')
    last = @radius - max(r, 0)
    for q in -@radius - min(r, 0)..=last {
      line.push(if @is_ice_at(Cell { q, r }.place(@radius)) { '#' } else { '.' })
      line.push(if q == last { '\n' } else { ' ' })
    }

    add(line)
  }
}
