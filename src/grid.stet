// The hexagonal grid, and the order in which its cells are numbered.
//
// The grid's six turns and six mirrors carry a cell to at most twelve places, which are its orbit.
// Only cells of one orbit can match under a symmetry, so the cells are numbered orbit by orbit:
// first by the kind of orbit, then outward ring by ring, then by distance from the nearest spine.
// Within an orbit, they go anticlockwise from the east.

part proofs/grid

// How many rings of cells surround the centre. An archive stores this in 16 bits.
pub type Radius = Int where 0 <= it <= 65_535

// The spines run from the centre to the grid's six corners, and the seams run halfway between them.
// Those are the mirror lines. They cut the rest of the grid into twelve sectors.
//
// `first_angle` is the direction, in degrees, of the line or sector that has an orbit's first cell.
pub table OrbitKind | cell_count: OrbitSize | first_angle: Int {
  centre            | 1                     | 0
  spine             | 6                     | 0
  seam              | 6                     | 30
  sector            | 12                    | 15
}

pub type OrbitSize = Int where 1 <= it <= 12

// A sector's position, anticlockwise from the east.
pub type Sector = Int where 0 <= it < 12

// The mask of all an orbit's cells.
pub table OrbitKind.solid_pattern(self) -> u16 {
  :centre         => 1
  :spine or :seam => 0x3f
  :sector         => 0xfff
}

pub fn OrbitKind.orbit_count(self, radius: Radius) -> Size {
  match self {
    :centre => 1
    :spine => radius
    :seam => radius / 2
    :sector => (radius - 1) * (radius - 1) / 4
  }
}

// The number of the first cell in the first orbit of this kind.
pub fn OrbitKind.first_cell(self, radius: Radius) -> Size {
  match self {
    :centre => 0
    :spine => 1
    :seam => 1 + 6 * radius
    :sector => 1 + 6 * radius + 6 * (radius / 2)
  }
}

// The position of the first orbit of this kind among all the orbits.
pub fn OrbitKind.first_orbit(self, radius: Radius) -> Size {
  match self {
    :centre => 0
    :spine => 1
    :seam => 1 + radius
    :sector => 1 + radius + radius / 2
  }
}

pub fn cell_count(radius: Radius) -> Size { 3 * radius * (radius + 1) + 1 }

pub fn orbit_count(radius: Radius) -> Size { (radius + 2) * (radius + 2) / 4 }

// The kind of the orbit at this position among all the orbits.
pub spec fn kind_of(orbit: Int, radius: Radius) -> OrbitKind {
  if orbit < OrbitKind.spine.first_orbit(radius) { return :centre }
  if orbit < OrbitKind.seam.first_orbit(radius) { return :spine }
  if orbit < OrbitKind.sector.first_orbit(radius) { :seam } else { :sector }
}

// The sectors' orbits and cells are the last, and end where the grid does.
pub proof fn sectors_come_last(radius: Radius) {
  spec sectors = OrbitKind.sector.orbit_count(radius)
  claim orbit_count(radius) == OrbitKind.sector.first_orbit(radius) + sectors
  claim cell_count(radius) == OrbitKind.sector.first_cell(radius) + 12 * sectors
}

// A cell, as its orbit's position among all the orbits and its own position in that orbit.
pub data Place { orbit: Size, member: Member }

pub type Member = Int where 0 <= it < 12

pub spec fn Place.is_on_grid(self, radius: Radius) -> Bool {
  @orbit < orbit_count(radius) and @member < kind_of(@orbit, radius).cell_count
}

pub inline fn Place.of(number: Size, radius: Radius) -> Place {
  claim result.number(radius) == number
  claim if number < cell_count(radius) { result.is_on_grid(radius) }

  past_mirrors = number - OrbitKind.sector.first_cell(radius)
  if past_mirrors < 0 {
    // This counts the centre as the last of six cells.
    return Place { orbit: (number + 5) / 6, member: if number == 0 { 0 } else { (number + 5) % 6 } }
  }

  Place {
    orbit: OrbitKind.sector.first_orbit(radius) + past_mirrors / 12,
    member: past_mirrors % 12,
  }
}

pub inline fn Place.number(self, radius: Radius) -> Size {
  max(6 * @orbit - 5, 0) + 6 * max(@orbit - OrbitKind.sector.first_orbit(radius), 0) + @member
}

pub proof fn number_leads_back(place: Place, radius: Radius) {
  require place.is_on_grid(radius)
  claim place.number(radius) < cell_count(radius)
    and Place.of(place.number(radius), radius) == place
}

// The cell that's q steps east of the centre, and then r steps northeast.
pub data Cell { q: Int, r: Int }

// How many steps the cell is from the centre.
pub fn Cell.ring(self) -> Int { (@q.abs() + @r.abs() + (@q + @r).abs()) / 2 }

pub inline fn Cell.is_on_grid(self, radius: Radius) -> Bool {
  -radius <= @q <= radius and -radius <= @r <= radius and -radius <= @q + @r <= radius
}

pub fn Cell.number(self, radius: Radius) -> Size { @place(radius).number(radius) }

pub fn Cell.place(self, radius: Radius) -> Place {
  require @is_on_grid(radius)
  claim never panics
  claim result.is_on_grid(radius)

  (orbit, sector) = @locate()
  Place { orbit: orbit.position(radius), member: orbit.kind().member(sector) }
}

// Returns the cell's orbit, and a sector that it lies in or borders on.
fn Cell.locate(self) -> (Orbit, Sector) {
  proved require @is_on_grid(65_535)
  claim never panics
  claim result.0.along + result.0.aside == @ring() and result.0.cell_in(result.1) == self

  var q = @q, r = @r
  for turns in 0..6 {
    if q >= r >= 0 { return (Orbit { along: q, aside: r }, 2 * turns) }
    if r >= q >= 0 { return (Orbit { along: r, aside: q }, 2 * turns + 1) }
    (q, r) = (q + r, -q)  // This turns the cell 60 degrees clockwise.
  }

  panic("the twelve sectors cover the grid")
}

// The cells that are reached by going some steps along a spine, turning 60 degrees to either side,
// and going some more, but not past the seam.
pub data Orbit { along: Radius, aside: Radius } where aside <= along

// The orbit's cell in this sector, or on its edge.
spec fn Orbit.cell_in(self, sector: Sector) -> Cell {
  (q, r) = if sector % 2 == 0 { (@along, @aside) } else { (@aside, @along) }
  match sector / 2 {
    0 => Cell { q, r }
    1 => Cell { q: -r, r: q + r }
    2 => Cell { q: -q - r, r: q }
    3 => Cell { q: -q, r: -r }
    4 => Cell { q: r, r: -q - r }
    else => Cell { q: q + r, r: -q }
  }
}

pub fn Orbit.kind(self) -> OrbitKind {
  if @along == 0 { return :centre }
  if @aside == 0 { :spine } else if @aside == @along { :seam } else { :sector }
}

// The orbit's position among all the orbits.
pub inline fn Orbit.position(self, radius: Radius) -> Size {
  require @along + @aside <= radius
  claim result < orbit_count(radius) and kind_of(result, radius) == @kind()

  if @aside == 0 { return @along }
  if @aside == @along { return OrbitKind.seam.first_orbit(radius) + @aside - 1 }
  earlier_orbits = OrbitKind.sector.orbit_count(@along + @aside - 1) + @aside - 1
  OrbitKind.sector.first_orbit(radius) + earlier_orbits
}

// Which of an orbit's cells is in a sector. Two sectors share a cell that's on a mirror line.
pub inline fn OrbitKind.member(self, sector: Sector) -> Member {
  claim result < @cell_count

  match self {
    :centre => 0
    :spine => (sector + 1) / 2 % 6
    :seam => sector / 2
    :sector => sector
  }
}

// No two cells share a place, so a flake has a bit of its own for each.
pub proof fn places_differ(a: Cell, b: Cell, radius: Radius) {
  require a.is_on_grid(radius), b.is_on_grid(radius), a != b
  claim a.place(radius) != b.place(radius)

  positions_differ(a.locate().0, b.locate().0, radius)
}

// On a larger grid, a cell keeps its place among the orbits of its kind, and new cells come later.
pub proof fn places_keep_their_order(cell: Cell, inner: Radius, outer: Radius) {
  require inner <= outer, cell.is_on_grid(outer)

  spec place = cell.place(outer)
  spec kind = kind_of(place.orbit, outer)
  spec offset = place.orbit - kind.first_orbit(outer)
  claim cell.is_on_grid(inner) == (offset < kind.orbit_count(inner))
  claim if cell.is_on_grid(inner) {
    cell.place(inner).orbit == kind.first_orbit(inner) + offset
      and cell.place(inner).member == place.member
  }

  inner_orbits_come_first(cell.locate().0, inner, outer)
}
