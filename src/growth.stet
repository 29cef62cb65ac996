// Grows a winter's flakes. Each has a central plate, six arms with branches and twigs, and a few
// blemishes along the edge of its ice. Only whole numbers are used, so a seed gives the same flakes
// on every machine.
import random { Rng }
import ./flake { Flake }
import ./grid { Cell, Orbit, OrbitKind, Radius }
import ./symmetry { Symmetry }

// A mask with a bit for each of the twelve sectors.
pub type Sectors = u16 where it <= 0xfff

const all_sectors: Sectors = 0xfff
pub const max_twig_spacing = 5

// What all the arms of one flake have in common.
pub data Habit {
  plate_radius: Int,
  branch_spacing: Int,
  branch_width: Int,
  twig_spacing: Int,  // at 1, the twigs merge into broad leaves
  tip_radius: Int,
}

// Lays down the shapes that a flake is made of. They're given for one sector, and are cut off at
// the seam and at the grid's edge.
pub trait Frost {
  // The shapes that follow are repeated in each of this mask's sectors.
  begin(edit self, sectors: Sectors)
  add_ring(edit self, ring: Int, is_ice: Bool)
  add_spine(edit self, length: Int)
  add_branch(edit self, habit: Habit, root: Int, length: Int)
  add_tip(edit self, arm_length: Int, tip_radius: Int)
}

// Grows the flake at this index in the seed's winter. It doesn't depend on the others. This is the
// plain version, which goes a cell at a time. nursery.stet has the fast one.
pub fn grow(seed: u64, index: Size, radius: Radius) -> Flake {
  var rng = random.stream(seed, index)
  var flake = grow_unblemished(edit rng, choose_weather(edit rng), radius)
  blemish(edit flake, edit rng)
  flake
}

// The symmetry of the air around a flake. It's usually even on all sides.
pub inline fn choose_weather(edit rng: Rng) -> Symmetry {
  if rng.below(4) == 0 { Symmetry.all[rng.below(Symmetry.all.size)] } else { :full }
}

fn grow_unblemished(edit rng: Rng, weather: Symmetry, radius: Radius) -> Flake {
  var frost = CellByCell { flake: Flake.empty(radius) }
  grow_shapes(edit frost, edit rng, weather, radius)
  frost.flake
}

const teams_by_weather: List<List<Sectors>> =
  Symmetry.all.map(weather => weather.teams(:sector).map(team => Sectors(team)))

pub inline fn grow_shapes<F: Frost>(
  edit frost: F,
  edit rng: Rng,
  weather: Symmetry,
  radius: Radius,
) {
  branch_width = between(edit rng, 1, 2 + radius / 40)
  habit = Habit {
    plate_radius: between(edit rng, radius / 10, radius * 2 / 5),
    branch_spacing: branch_width + between(edit rng, 1, 2 + radius / 12),
    branch_width,
    twig_spacing: between(edit rng, 1, max_twig_spacing),
    tip_radius: between(edit rng, 0, radius / 8),
  }

  frost.begin(all_sectors)
  grow_plate(edit frost, edit rng, habit.plate_radius)
  for sectors in teams_by_weather[Int(weather)] {
    frost.begin(sectors)
    grow_arm(edit frost, edit rng, habit, radius)

    // Uneven arms alone are too little ice to defeat every symmetry, so the plate goes ragged too.
    if weather == :lopsided {
      grow_plate(edit frost, edit rng, between(edit rng, radius / 3, radius))
    }
  }
}

// Gives what `Rng.between` does, but is always inlined.
inline fn between(edit rng: Rng, low: Int, high: Int) -> Int { low + rng.below(high - low + 1) }

// A hexagon with grooves in it.
inline fn grow_plate<F: Frost>(edit frost: F, edit rng: Rng, plate_radius: Int) {
  for ring in 0..plate_radius { frost.add_ring(ring, rng.below(3) != 0) }
  frost.add_ring(plate_radius, true)
}

// Grows one side of an arm.
inline fn grow_arm<F: Frost>(edit frost: F, edit rng: Rng, habit: Habit, radius: Radius) {
  length = between(edit rng, radius * 3 / 4, radius)
  frost.add_spine(length)

  // Branches are shorter toward the tip, and stop before they meet the next arm's.
  var root = habit.plate_radius + between(edit rng, 1, habit.branch_spacing)
  while root < length {
    room = min(root - 1, (length - root) * 3 / 4)
    frost.add_branch(habit, root, between(edit rng, room / 2, room))
    root += habit.branch_spacing + rng.below(2)
  }

  frost.add_tip(length, habit.tip_radius)
}

type CellByCell { flake: Flake, sectors: Sectors = 0 }

CellByCell is Frost {
  fn begin(edit self, sectors: Sectors) { @sectors = sectors }

  fn add_ring(edit self, ring: Int, is_ice: Bool) {
    if not is_ice { return }
    for aside in 0..=ring / 2 { @freeze(ring - aside, aside) }
  }

  fn add_spine(edit self, length: Int) {
    for along in 0..=length { @freeze(along, 0) }
  }

  // A branch runs parallel to the next arm, and its twigs run parallel to its own.
  fn add_branch(edit self, habit: Habit, root: Int, length: Int) {
    for aside in 1..=length {
      twig = if aside % habit.twig_spacing == 0 {
        min(habit.branch_spacing - 1, length - aside)
      } else {
        0
      }

      for step in 0..max(habit.branch_width, twig) { @freeze(root + step, aside) }
    }
  }

  // A small hexagon ends the arm.
  fn add_tip(edit self, arm_length: Int, tip_radius: Int) {
    for aside in 0..=tip_radius {
      for along in arm_length - 2 * tip_radius..=arm_length - aside { @freeze(along, aside) }
    }
  }
}

fn CellByCell.freeze(edit self, along: Int, aside: Int) {
  if aside > along or along + aside > @flake.radius { return }
  orbit = Orbit { along, aside }
  @flake.raw_patterns()[orbit.position(@flake.radius)] |= pattern_in(@sectors, orbit.kind())
}

// The pattern of an orbit that has ice in each of a mask's sectors.
pub fn pattern_in(sectors: Sectors, kind: OrbitKind) -> u16 {
  claim result <= kind.solid_pattern()

  if kind == :sector { return sectors }
  var pattern = u16(0)
  for sector in 0..12 { pattern |= ((sectors >> sector) & 1) << kind.member(sector) }
  pattern
}

pub const steps = [(1, 0), (0, 1), (-1, 1), (-1, 0), (0, -1), (1, -1)]

// Makes a few cells copy a neighbour, which chips the edge of the ice or adds rime to it.
pub fn blemish(edit flake: Flake, edit rng: Rng) {
  radius = flake.radius
  for _ in 0..choose_attempt_count(edit rng, radius) {
    cell = Cell { q: rng.between(-radius, radius), r: rng.between(-radius, radius) }
    (east, northeast) = steps[rng.below(6)]
    neighbour = Cell { q: cell.q + east, r: cell.r + northeast }
    if cell.ring() > radius or neighbour.ring() > radius { continue }

    place = cell.place(radius)
    if flake.is_ice_at(place) != flake.is_ice_at(neighbour.place(radius)) { flake.flip_at(place) }
  }
}

// How many cells are picked to copy a neighbour. Most already match it.
pub inline fn choose_attempt_count(edit rng: Rng, radius: Radius) -> Size {
  cell_count = grid.cell_count(radius)
  between(edit rng, cell_count / 100, cell_count.ceil_div(20))
}
