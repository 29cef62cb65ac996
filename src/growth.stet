// Grows a winter's flakes. Each has a central plate, six arms with branches and twigs, and a few
// blemishes along the edge of its ice. Only whole numbers are used, so a seed gives the same flakes
// on every machine.
import random { Rng }
import ./flake { Flake }
import ./grid { Cell, Orbit, OrbitKind, Radius }
import ./symmetry { Symmetry }

const all_sectors: u16 = 0xfff

// What all the arms of one flake have in common.
data Habit {
  plate_radius: Int,
  branch_spacing: Int,
  branch_width: Int,
  twig_spacing: Int,  // at 1, the twigs merge into broad leaves
  tip_radius: Int,
}

// Grows the flake at this index in the seed's winter. It doesn't depend on the others.
pub fn grow(seed: u64, index: Size, radius: Radius) -> Flake {
  var rng = random.stream(seed, index)
  var flake = grow_unblemished(edit rng, choose_weather(edit rng), radius)
  blemish(edit flake, edit rng)
  flake
}

// The symmetry of the air around a flake. It's usually even on all sides.
fn choose_weather(edit rng: Rng) -> Symmetry {
  if rng.below(4) == 0 { Symmetry.all[rng.below(Symmetry.all.size)] } else { :full }
}

fn grow_unblemished(edit rng: Rng, weather: Symmetry, radius: Radius) -> Flake {
  branch_width = rng.between(1, 2 + radius / 40)
  habit = Habit {
    plate_radius: rng.between(radius / 10, radius * 2 / 5),
    branch_spacing: branch_width + rng.between(1, 2 + radius / 12),
    branch_width,
    twig_spacing: rng.between(1, 5),
    tip_radius: rng.between(0, radius / 8),
  }

  var flake = Flake.empty(radius)
  grow_plate(edit flake, edit rng, habit.plate_radius, all_sectors)
  for sectors in weather.teams(:sector) {
    grow_arm(edit flake, edit rng, habit, sectors)

    // Uneven arms alone are too little ice to defeat every symmetry, so the plate goes ragged too.
    if weather == :lopsided {
      grow_plate(edit flake, edit rng, rng.between(radius / 3, radius), sectors)
    }
  }

  flake
}

// A hexagon with grooves in it.
fn grow_plate(edit flake: Flake, edit rng: Rng, plate_radius: Int, sectors: u16) {
  for ring in 0..=plate_radius {
    if ring < plate_radius and rng.below(3) == 0 { continue }
    for aside in 0..=ring / 2 { freeze(edit flake, ring - aside, aside, sectors) }
  }
}

// Grows one side of an arm, and repeats it in each of the sectors.
fn grow_arm(edit flake: Flake, edit rng: Rng, habit: Habit, sectors: u16) {
  length = rng.between(flake.radius * 3 / 4, flake.radius)
  for along in 0..=length { freeze(edit flake, along, 0, sectors) }

  // Branches are shorter toward the tip, and stop before they meet the next arm's.
  var root = habit.plate_radius + rng.between(1, habit.branch_spacing)
  while root < length {
    room = min(root - 1, (length - root) * 3 / 4)
    grow_branch(edit flake, habit, root, rng.between(room / 2, room), sectors)
    root += habit.branch_spacing + rng.below(2)
  }

  // A small hexagon ends the arm.
  for aside in 0..=habit.tip_radius {
    for along in length - 2 * habit.tip_radius..=length - aside {
      freeze(edit flake, along, aside, sectors)
    }
  }
}

// A branch runs parallel to the next arm, and its twigs run parallel to its own.
fn grow_branch(edit flake: Flake, habit: Habit, root: Int, length: Int, sectors: u16) {
  for aside in 1..=length {
    twig = if aside % habit.twig_spacing == 0 {
      min(habit.branch_spacing - 1, length - aside)
    } else {
      0
    }

    for step in 0..max(habit.branch_width, twig) { freeze(edit flake, root + step, aside, sectors) }
  }
}

// Freezes a cell in each of a mask's sectors. Growth stops at the seam and at the grid's edge.
fn freeze(edit flake: Flake, along: Int, aside: Int, sectors: u16) {
  if aside > along or along + aside > flake.radius { return }
  orbit = Orbit { along, aside }
  flake.patterns[orbit.position(flake.radius)] |= pattern_in(sectors, orbit.kind())
}

// The pattern of an orbit that has ice in each of a mask's sectors.
fn pattern_in(sectors: u16, kind: OrbitKind) -> u16 {
  if kind == :sector { return sectors }
  var pattern = u16(0)
  for sector in 0..12 { pattern |= ((sectors >> sector) & 1) << kind.member(sector) }
  pattern
}

const steps = [(1, 0), (0, 1), (-1, 1), (-1, 0), (0, -1), (1, -1)]

// Makes a few cells copy a neighbour, which chips the edge of the ice or adds rime to it.
fn blemish(edit flake: Flake, edit rng: Rng) {
  radius = flake.radius
  cell_count = grid.cell_count(radius)
  for _ in 0..rng.between(cell_count / 100, cell_count.ceil_div(20)) {
    cell = Cell { q: rng.between(-radius, radius), r: rng.between(-radius, radius) }
    (east, northeast) = steps[rng.below(6)]
    neighbour = Cell { q: cell.q + east, r: cell.r + northeast }
    if cell.ring() > radius or neighbour.ring() > radius { continue }

    place = cell.place(radius)
    if flake.is_ice_at(place) != flake.is_ice_at(neighbour.place(radius)) { flake.flip_at(place) }
  }
}
