// Blemishes flakes as `growth.blemish` does, but draws the random numbers for eight at once.
//
// The draws are those of `random.Rng`, which is xoshiro256**, and whose numbers for a seed are
// promised never to change.
import random { Rng }
import ./flake { Flake, solid_pattern }
import ./grid { Cell, Place, Radius }
import ./growth

// How many flakes are best blemished in one call.
pub const group_size = 32

const lane_count = 8
type Row = [u64; lane_count]

// An attempt names two spots in 16 bits each.
pub const max_radius = 126

// A cell of a square map that has the grid in it, with a margin all round.
data Spot { orbit: u16, member: Bit, on_grid: OneOrZero }
type Bit = u8 where it < 16
type OneOrZero = u8 where it <= 1

// Nothing can be copied from here, and what's copied to here lands in a spare bit of the centre.
const off_grid = Spot { orbit: 0, member: 15, on_grid: 0 }

pub type Blemisher { radius: Radius, spots: List<Spot> }
  claim every spot in @spots { spot.is_safe(@radius) }

// Whether what's copied to the spot lands on a cell or in the centre's pattern.
spec fn Spot.is_safe(self, radius: Radius) -> Bool {
  @orbit == 0 or (@member < 12 and Place { orbit: @orbit, member: @member }.is_on_grid(radius))
}

pub fn Blemisher.new(radius: Radius) -> Blemisher {
  require radius <= max_radius

  var spots = List<Spot>()
  for r in -radius - 1..=radius + 1 {
    for q in -radius - 1..=radius + 1 { spots.push(spot_of(Cell { q, r }, radius)) }
  }

  Blemisher { radius, spots }
}

fn spot_of(cell: Cell, radius: Radius) -> Spot {
  claim result.is_safe(radius)

  if cell.ring() > radius { return off_grid }
  place = cell.place(radius)
  Spot { orbit: u16(place.orbit), member: u8(place.member), on_grid: 1 }
}

// For each flake, the spot of a cell in the low half, and of the neighbour to copy in the high
// half.
pub type Attempts = [u32; lane_count]

// Each flake has its own generator. `attempts` is scratch space.
pub simd fn Blemisher.blemish(
  self,
  edit flakes: [Flake],
  rngs: [Rng],
  edit attempts: List<Attempts>,
) {
  require flakes.size == rngs.size <= group_size

  var counts = [u16(0); group_size], states = [(u64(0), u64(0), u64(0), u64(0)); group_size]
  for i, start in rngs {
    var rng = start
    counts[i] = u16(growth.choose_attempt_count(edit rng, @radius))
    states[i] = rng.stand_in()
  }

  // The lanes all draw as long as the busiest, so flakes with similar counts go together.
  order = most_first(counts)
  for members in order[..flakes.size].chunks(lane_count) {
    var dice = Dice {}
    for lane, i in members {
      (dice.a[lane], dice.b[lane], dice.c[lane], dice.d[lane]) = states[i]
    }

    most = counts[members[0]]
    attempts.grow_to(most, [0; lane_count])
    doubts = @draw_attempts(dice, edit attempts[..most])
    for lane, i in members {
      if doubts[lane] >> 32 == 0 {
        @apply(edit flakes[i], attempts[..counts[i]], lane)
      } else {
        var rng = rngs[i]
        growth.blemish(edit flakes[i], edit rng)
      }
    }
  }
}

// Returns the positions of the counts from the greatest down, and the earlier first if they tie.
inline fn most_first(counts: [u16; group_size]) -> [u8; group_size] {
  var places = [u16(0); group_size]
  for i in 0..group_size {
    for k in 0..group_size { places[k] +%= u16(counts[i] +% u16(i < k) > counts[k]) }
  }

  var order = [u8(0); group_size]
  for i in 0..group_size { order[places[i]] = u8(i) }
  order
}

// The state of a generator in each lane.
data Dice {
  a: Row = [0; lane_count],
  b: Row = [0; lane_count],
  c: Row = [0; lane_count],
  d: Row = [0; lane_count],
  doubts: Row = [0; lane_count],
}

// Gives what `Rng.below` would, from just the high half of each draw. About once in 2^32 / n draws,
// the low half might carry into the answer or cause a second draw. Then the high half of that
// lane's `doubts` is set.
inline fn Dice.below(edit self, n: u32) -> Row {
  var numbers: Row = [0; lane_count]
  for k in 0..lane_count {
    draw = (@b[k] *% 5).rotate_left(7) *% 9
    shifted = @b[k] <<% 17
    @c[k] ^= @a[k]
    @d[k] ^= @b[k]
    @b[k] ^= @c[k]
    @a[k] ^= @d[k]
    @c[k] ^= shifted
    @d[k] = @d[k].rotate_left(45)

    scaled = (draw >> 32) * u64(n)
    @doubts[k] |= (scaled +% u64(n)) ^ (scaled -% 1)
    numbers[k] = scaled >> 32
  }

  numbers
}

// Returns the doubts.
inline fn Blemisher.draw_attempts(self, start: Dice, edit attempts: [Attempts]) -> Row {
  width = u32(2 * @radius + 1)
  side = width + 2

  // This leads from the map's corner to a draw of (0, 0), and to its neighbour in each direction.
  var offsets = [u32(0); 8]
  for direction, (east, northeast) in growth.steps {
    offsets[direction] = u32(side + 1 + ((1 + east + (1 + northeast) * side) << 16))
  }

  var dice = start
  for edit attempt in attempts {
    columns = dice.below(width)
    rows = dice.below(width)
    directions = dice.below(6)
    var spots = [u32(0); lane_count], chosen = [u32(0); lane_count]
    for k in 0..lane_count { spots[k] = u32.wrap(columns[k] +% rows[k] *% u64(side)) }
    for k in 0..lane_count { chosen[k] = u32.wrap(directions[k]) }
    for k in 0..lane_count {
      attempt[k] = (spots[k] | (spots[k] <<% 16)) +% offsets[chosen[k] % 8]
    }
  }

  dice.doubts
}

inline fn Blemisher.apply(self, edit flake: Flake, attempts: [Attempts], lane: Size) {
  require lane < lane_count, flake.radius == @radius

  spots = @spots[..]
  edit patterns = flake.raw_patterns()[..]
  for attempt in attempts {
    invariant every orbit in 1..patterns.size { patterns[orbit] <= solid_pattern(orbit, @radius) }

    cell = spots[attempt[lane] & 0xffff]
    neighbour = spots[attempt[lane] >> 16]
    pattern = u32(patterns[cell.orbit])
    differs = (pattern >> cell.member) ^ (u32(patterns[neighbour.orbit]) >> neighbour.member)
    patterns[cell.orbit] = u16.wrap(pattern ^ ((differs & u32(neighbour.on_grid)) <<% cell.member))
  }

  patterns[0] &= 1
}
