// Lays down each of a flake's shapes in a few vector operations, in place of a loop over its cells.
//
// A stencil has a bit for each orbit, and covers all those on one side of a straight line. Every
// shape is bounded by a few such lines.
import random { Rng }
import ./flake { Flake, are_patterns, pattern_count }
import ./grid { Orbit, OrbitKind, Radius }
import ./growth { Frost, Habit, Sectors, max_twig_spacing }
import ./symmetry { Symmetry }

const word_count = 16
const sheet_size = 32 * word_count
type Stencil = [u32; word_count]

// The stencils for 512 orbits in a row. Those at position n cover the orbits whose distance along
// the spine, distance aside from it or ring is less than n.
type Sheet {
  first_orbit: Size,
  along_below: List<Stencil>,
  aside_below: List<Stencil>,
  ring_below: List<Stencil>,
  twig_rows: List<Stencil>,  // by the twigs' spacing, less one
}

pub type Stencils { sheets: List<Sheet> }

pub fn Stencils.new(radius: Radius) -> Stencils {
  // A branch can reach past the grid's edge, but by less than the radius and a few cells.
  blanks = List.filled(2 * radius + 4, [u32(0); word_count])
  var sheets = List.filled_by(grid.orbit_count(radius).ceil_div(sheet_size), position => Sheet {
    first_orbit: position * sheet_size,
    along_below: blanks,
    aside_below: blanks,
    ring_below: blanks,
    twig_rows: List.filled(max_twig_spacing, blanks[0]),
  })

  for along in 0..=radius {
    for aside in 0..=min(along, radius - along) {
      orbit = Orbit { along, aside }.position(radius)
      edit sheet = sheets[orbit / sheet_size]
      cover(edit sheet.along_below[along + 1], orbit)
      cover(edit sheet.aside_below[aside + 1], orbit)
      cover(edit sheet.ring_below[along + aside + 1], orbit)
      for spacing in 1..=max_twig_spacing {
        if aside % spacing == 0 { cover(edit sheet.twig_rows[spacing - 1], orbit) }
      }
    }
  }

  for edit sheet in sheets {
    accumulate(edit sheet.along_below)
    accumulate(edit sheet.aside_below)
    accumulate(edit sheet.ring_below)
  }

  Stencils { sheets }
}

fn cover(edit stencil: Stencil, orbit: Size) {
  stencil[orbit / 32 % word_count] |= u32(1) << (orbit % 32)
}

// Makes each stencil cover the earlier ones too.
fn accumulate(edit stencils: [Stencil]) {
  for n in 1..stencils.size {
    for k in 0..word_count { stencils[n][k] |= stencils[n - 1][k] }
  }
}

// Replaces the flake by the one that these random numbers grow, before its blemishes.
pub simd fn Stencils.grow(self, edit flake: Flake, edit rng: Rng, weather: Symmetry) {
  radius = flake.radius
  start = rng
  edit patterns = flake.raw_patterns()
  patterns.fill(0)
  for sheet in @sheets {
    var dice = start  // Each sheet takes its part of the same shapes.
    var frost = Stencilled { sheet, patterns: patterns.take() }
    growth.grow_shapes(edit frost, edit dice, weather, radius)
    frost.settle()
    patterns = take frost.patterns
    rng = dice
  }

  join_sectors(edit patterns, radius)
}

// So far every orbit has a bit for each sector, but on a mirror line two sectors share a cell.
inline fn join_sectors(edit patterns: [u16], radius: Radius) {
  require patterns.size == pattern_count(radius)
  proved require every pattern in patterns { pattern <= 0xfff }
  claim are_patterns(patterns, radius)

  patterns[0] = u16(patterns[0] != 0)
  first_seam = OrbitKind.seam.first_orbit(radius)
  first_sector = OrbitKind.sector.first_orbit(radius)
  for edit pattern in patterns[1..first_seam] { pattern = spine_patterns[pattern] }
  for edit pattern in patterns[first_seam..first_sector] { pattern = seam_patterns[pattern] }

  // No stencil covers these, but it's simpler to clear them than to prove that.
  patterns[grid.orbit_count(radius)..].fill(0)
}

const spine_patterns = patterns_by_sectors(:spine)
const seam_patterns = patterns_by_sectors(:seam)

type MirrorPattern = u8 where it <= 0x3f

fn patterns_by_sectors(kind: OrbitKind) -> List<MirrorPattern> {
  List.filled_by(1 << 12, sectors => u8(growth.pattern_in(u16(sectors), kind)))
}

// Gathers the shapes for one mask of sectors in `ice`, and then settles them into the patterns.
type Stencilled {
  sheet: read Sheet,
  patterns: List<u16>,
  sectors: Sectors = 0xfff,
  ice: Stencil = [0; word_count],
}
  claim every pattern in @patterns { pattern <= 0xfff }

Stencilled is Frost {
  inline fn begin(edit self, sectors: Sectors) {
    if sectors != @sectors { @settle() }
    @sectors = sectors
  }

  inline fn add_ring(edit self, ring: Int, is_ice: Bool) {
    inner = @sheet.ring_below[ring]
    outer = @sheet.ring_below[ring + Int(is_ice)]
    for k in 0..word_count { @ice[k] |= outer[k] & ~inner[k] }
  }

  inline fn add_spine(edit self, length: Int) {
    reach = @sheet.ring_below[length + 1]
    spine = @sheet.aside_below[1]
    for k in 0..word_count { @ice[k] |= reach[k] & spine[k] }
  }

  inline fn add_branch(edit self, habit: Habit, root: Int, length: Int) {
    before_root = @sheet.along_below[root]
    spine = @sheet.aside_below[1]
    reach = @sheet.aside_below[length + 1]
    stem = @sheet.along_below[root + habit.branch_width]
    twig_rows = @sheet.twig_rows[habit.twig_spacing - 1]
    twig_reach = @sheet.along_below[root + habit.branch_spacing - 1]
    taper = @sheet.ring_below[root + length]
    for k in 0..word_count {
      twigs = twig_rows[k] & twig_reach[k] & taper[k]
      @ice[k] |= (stem[k] | twigs) & reach[k] & ~spine[k] & ~before_root[k]
    }
  }

  inline fn add_tip(edit self, arm_length: Int, tip_radius: Int) {
    before_tip = @sheet.along_below[arm_length - 2 * tip_radius]
    width = @sheet.aside_below[tip_radius + 1]
    reach = @sheet.ring_below[arm_length + 1]
    for k in 0..word_count { @ice[k] |= width[k] & reach[k] & ~before_tip[k] }
  }
}

inline fn Stencilled.settle(edit self) {
  words = @ice
  sectors = @sectors
  first = @sheet.first_orbit
  edit patterns = @patterns[first..]
  for position in 0..min(word_count, patterns.size / 32) {
    word = words[position]
    edit part = patterns[32 * position..32 * position + 32]
    var row = [u16(0); 32]
    for k in 0..32 {
      row[k] = part[k] | (if (word >> k) & 1 == 1 { sectors } else { 0 })
    }

    for k in 0..32 { part[k] = row[k] }
  }

  @ice = [0; word_count]
}
