// The hexagonal grid, and the order in which its cells are numbered.
//
// The grid's six turns and six mirrors carry a cell to at most twelve places, which are its orbit.
// Only cells of one orbit can match under a symmetry, so the cells are numbered orbit by orbit:
// first by the kind of orbit, then outward ring by ring, then by distance from the nearest spine.
// Within an orbit, they go anticlockwise from the east.

// How many rings of cells surround the centre. An archive stores this in 16 bits.
pub type Radius = Int where 0 <= it <= 65_535

// The spines run from the centre to the grid's six corners, and the seams run halfway between them.
// Those are the mirror lines. They cut the rest of the grid into twelve sectors.
//
// `first_angle` is the direction, in degrees, of the line or sector that has an orbit's first cell.
pub table OrbitKind | cell_count: OrbitSize | first_angle: Int {
  centre            | 1                     | 0
  spine             | 6                     | 0
  seam              | 6                     | 30
  sector            | 12                    | 15
}

pub type OrbitSize = Int where 1 <= it <= 12

// A sector's position, anticlockwise from the east.
pub type Sector = Int where 0 <= it < 12

pub fn OrbitKind.orbit_count(self, radius: Radius) -> Size {
  match self {
    :centre => 1
    :spine => radius
    :seam => radius / 2
    :sector => (radius - 1) * (radius - 1) / 4
  }
}

// The number of the first cell in the first orbit of this kind.
pub fn OrbitKind.first_cell(self, radius: Radius) -> Size {
  match self {
    :centre => 0
    :spine => 1
    :seam => 1 + 6 * radius
    :sector => 1 + 6 * radius + 6 * (radius / 2)
  }
}

pub fn cell_count(radius: Radius) -> Size { 3 * radius * (radius + 1) + 1 }

// The cell that's q steps east of the centre, and then r steps northeast.
pub data Cell { q: Int, r: Int }

// How many steps the cell is from the centre.
pub fn Cell.ring(self) -> Int { (@q.abs() + @r.abs() + (@q + @r).abs()) / 2 }

pub fn Cell.number(self, radius: Radius) -> Size {
  (orbit, sector) = @locate()
  orbit.cell_number(sector, radius)
}

// Returns the cell's orbit, and a sector that it lies in or borders on.
fn Cell.locate(self) -> (Orbit, Sector) {
  var q = @q, r = @r
  for turns in 0..6 {
    if q >= r >= 0 { return (Orbit { along: q, aside: r }, 2 * turns) }
    if r >= q >= 0 { return (Orbit { along: r, aside: q }, 2 * turns + 1) }
    (q, r) = (q + r, -q)  // This turns the cell 60 degrees clockwise.
  }

  panic("the twelve sectors cover the grid")
}

// The cells that are reached by going some steps along a spine, turning 60 degrees to either side,
// and going some more, but not past the seam.
pub data Orbit { along: Int, aside: Int } where 0 <= aside <= along

// The number of the orbit's cell in a sector. Two sectors share a cell that's on a mirror line.
pub fn Orbit.cell_number(self, sector: Sector, radius: Radius) -> Size {
  require @along + @aside <= radius

  ring = @along + @aside
  if ring == 0 { return 0 }
  if @aside == 0 {
    return OrbitKind.spine.first_cell(radius) + 6 * (ring - 1) + (sector + 1) / 2 % 6
  }

  if @aside == @along {
    return OrbitKind.seam.first_cell(radius) + 6 * (@aside - 1) + sector / 2
  }

  earlier_orbits = OrbitKind.sector.orbit_count(ring - 1) + @aside - 1
  OrbitKind.sector.first_cell(radius) + 12 * earlier_orbits + sector
}
