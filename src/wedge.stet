// Folds a flake into one majority-voted wedge and its flaws, and unfolds it again.
import masks
import cursor/low_bits
import ./flake { Flake, block_size, pattern_count, solid_pattern }
import ./grid { OrbitKind, OrbitSize, Place, Radius, kind_of }
import ./symmetry { Symmetry }
import ./voting

part proofs/wedge

pub data Folded {
  symmetry: Symmetry,
  wedge: List<u8>,    // each orbit's winners in turn, lowest bit first, padded with zeros
  flaws: List<Size>,  // the numbers of the cells that disagree with the wedge, in rising order
}

// How many bytes a wedge takes.
pub inline fn size(symmetry: Symmetry, radius: Radius) -> Size {
  OrbitKind.all
    .sum(kind => kind.orbit_count(radius) * voting.team_count(symmetry, kind))
    .ceil_div(8)
}

// Where an orbit's winners start in a wedge.
spec fn first_bit(symmetry: Symmetry, orbit: Int, radius: Radius) -> Int {
  claim result >= 0

  if orbit <= 0 { return 0 }
  first_bit(symmetry, orbit - 1, radius) + voting.team_count(symmetry, kind_of(orbit - 1, radius))
}

spec fn winners_in(wedge: [u8], symmetry: Symmetry, orbit: Int, radius: Radius) -> Int {
  team_count = voting.team_count(symmetry, kind_of(orbit, radius))
  low_bits.number_at(wedge, first_bit(symmetry, orbit, radius), team_count)
}

// The pattern that a wedge gives to an orbit, before any flaws.
spec fn pattern_from(wedge: [u8], symmetry: Symmetry, orbit: Int, radius: Radius) -> u16 {
  opaque

  claim result <= solid_pattern(orbit, radius) by {
    voting.unfolded_fits(
      symmetry,
      kind_of(orbit, radius),
      winners_in(wedge, symmetry, orbit, radius),
    )
  }

  if orbit >= grid.orbit_count(radius) { return 0 }
  voting.unfolded(symmetry, kind_of(orbit, radius), winners_in(wedge, symmetry, orbit, radius))
}

// Which of a flake's orbits are all ice, and which have both ice and air. Only those can have
// flaws, and most flakes have few of them.
pub type Survey { blocks: List<BlockSurvey>, pub readonly mixed_count: Size }

data BlockSurvey { solid: u64, mixed: u64 }

pub fn Survey.of(flake: Flake) -> Survey {
  var survey = Survey.empty()
  survey.refill(flake)
  survey
}

pub fn Survey.empty() -> Survey { Survey { blocks: [], mixed_count: 0 } }

// Does what `Survey.of` does, but reuses the list.
pub simd fn Survey.refill(edit self, flake: Flake) {
  @blocks.clear()
  var mixed_count = 0
  for first in 0..flake.patterns.size by block_size {
    var row = [u16(0); block_size]
    block = flake.block(first)
    for k in 0..block_size { row[k] = block[k] }

    centre = if first == 0 { u64(block[0]) } else { 0 }
    solid = (masks.bitmask_x64(k => row[k] == 0x3f) & mirror_orbits(first, flake.radius))
      | masks.bitmask_x64(k => row[k] == 0xfff)
      | centre
    mixed = masks.bitmask_x64(k => row[k] != 0) & ~solid
    @blocks.push(BlockSurvey { solid, mixed })
    mixed_count += mixed.count_ones()
  }

  @mixed_count = mixed_count
}

// How many flaws `fold` would list under each symmetry, by its position in the table.
pub simd fn count_flaws(flake: Flake, survey: Survey) -> [Int; 16] {
  var totals = [0; 16]

  // An orbit has at most six flaws, so the counts for this many blocks fit in 16 bits.
  slab_size = 128
  for slab in 0..survey.blocks.size by slab_size {
    var counts = [u16(0); 16]
    for position in slab..min(slab + slab_size, survey.blocks.size) {
      first = position * block_size
      block = flake.block(first)
      each_bit(survey.blocks[position].mixed, k => {
        more = voting.flaw_counts(slot(first + k, block[k], flake.radius))
        for i in 0..16 { counts[i] +%= u16(more[i]) }
      })
    }

    for i in 0..16 { totals[i] += counts[i] }
  }

  totals
}

// A mask of the orbits in a block that lie on mirror lines.
inline fn mirror_orbits(first: Size, radius: Radius) -> u64 {
  claim every k in 0..64 {
    has_bit(result, k) == (first + k < OrbitKind.sector.first_orbit(radius))
  }

  count = OrbitKind.sector.first_orbit(radius) - first
  if count >= 64 { u64.max_value() } else if count <= 0 { 0 } else { (u64(1) << count) - 1 }
}

// Where the voting tables have this pattern of this orbit, which can't be the centre.
inline fn slot(orbit: Size, pattern: u16, radius: Radius) -> Size {
  mirror_start = if orbit > radius { voting.first_slot(:seam) } else { voting.first_slot(:spine) }
  Int(pattern) + Int(orbit < OrbitKind.sector.first_orbit(radius)) * mirror_start
}

inline fn each_bit(mask: u64, visit: fn(masks.Lane64)) {
  var left = mask
  while left != 0 {
    visit(left.trailing_zeros())
    left &= left - 1
  }
}

pub fn Folded.empty() -> Folded { Folded { symmetry: :full, wedge: [], flaws: [] } }

pub fn fold(flake: Flake, symmetry: Symmetry) -> Folded {
  var folded = Folded.empty()
  folded.refill(flake, Survey.of(flake), symmetry)
  folded
}

// Does what `fold` does, but reuses the lists.
pub inline fn Folded.refill(edit self, flake: Flake, survey: Survey, symmetry: Symmetry) {
  @symmetry = symmetry
  @flaws.clear()

  // Whole words are stored, so there has to be room past the end.
  wedge_size = size(symmetry, flake.radius)
  @wedge.grow_to(wedge_size + 8, 0)
  if symmetry == :full {
    fold_fully(flake, survey, edit @wedge, edit @flaws)
  } else {
    fold_by_teams(flake, symmetry, edit @wedge, edit @flaws)
  }

  @wedge.truncate(wedge_size)
}

// With six mirrors, each orbit is one team. So its bit of the wedge needs no vote unless it's
// mixed.
simd fn fold_fully(flake: Flake, survey: Survey, edit wedge: [u8], edit flaws: List<Size>) {
  verdicts = voting.verdicts(:full)
  for position, orbits in survey.blocks {
    first = position * block_size
    block = flake.block(first)
    var winners = orbits.solid
    each_bit(orbits.mixed, k => {
      verdict = verdicts[slot(first + k, block[k], flake.radius)]
      winners |= u64(verdict.winners) <<% k
      list_flaws(
        edit flaws,
        Place { orbit: first + k, member: 0 }.number(flake.radius),
        verdict.dissenters,
      )
    })

    wedge.store_le64(first / 8, winners)
  }
}

simd fn fold_by_teams(flake: Flake, symmetry: Symmetry, edit wedge: [u8], edit flaws: List<Size>) {
  var word = u64(0), pending = 0, at = 0
  for kind in OrbitKind.all {
    verdicts = voting.verdicts(symmetry)[voting.first_slot(kind)..]
    team_count = voting.team_count(symmetry, kind)
    orbits = flake.orbits(kind)
    first_cell = kind.first_cell(flake.radius)

    // The orbits go four at a time. Those with flaws are marked, and listed after 64 such steps, to
    // keep a branch that's hard to predict out of the inner loop.
    fours = orbits.size / 4
    for first in 0..fours by 64 {
      var flawed = u64(0)
      for step in 0..min(fours - first, 64) {
        four = orbits.chunk(first + step, 4)
        var winners = u64(0), dissenters = u16(0)
        for i in reverse 0..4 {
          winners = (winners <<% team_count) | u64(verdicts[four[i]].winners)
          dissenters |= verdicts[four[i]].dissenters
        }

        flawed |= u64(dissenters != 0) <<% step
        low_bits.add_bits(edit word, edit pending, winners, 4 * team_count)
        low_bits.flush_bytes(edit wedge, edit at, edit word, edit pending)
      }

      each_bit(flawed, step => {
        four = orbits.chunk(first + step, 4)
        var dissenters = u64(0)
        for i in reverse 0..4 {
          dissenters = (dissenters <<% kind.cell_count) | u64(verdicts[four[i]].dissenters)
        }

        list_flaws(edit flaws, first_cell + 4 * (first + step) * kind.cell_count, dissenters)
      })
    }

    for orbit in 4 * fours..orbits.size {
      verdict = verdicts[orbits[orbit]]
      low_bits.add_bits(edit word, edit pending, verdict.winners, team_count)
      list_flaws(edit flaws, first_cell + orbit * kind.cell_count, verdict.dissenters)
    }

    low_bits.flush_bytes(edit wedge, edit at, edit word, edit pending)
  }
}

inline fn list_flaws(edit flaws: List<Size>, first_cell: Size, dissenters: u64) {
  each_bit(dissenters, offset => flaws.push(first_cell + offset))
}

pub inline fn unfold(symmetry: Symmetry, wedge: [u8], flaws: [Size], radius: Radius) -> Flake {
  proved require wedge.size == size(symmetry, radius)

  var flake = spread(symmetry, wedge, radius)
  for flaw in flaws { flake.flip(flaw) }
  flake
}

// The flawless flake that's made of copies of the wedge.
inline fn spread(symmetry: Symmetry, wedge: [u8], radius: Radius) -> Flake {
  proved require wedge.size == size(symmetry, radius)
  claim result.radius == radius
  claim every orbit, pattern in result.patterns {
    pattern == pattern_from(wedge, symmetry, orbit, radius)
  }

  var flake = Flake.empty(radius)
  if symmetry == :full {
    spread_fully(edit flake.raw_patterns(), wedge, radius)
  } else {
    spread_by_teams(edit flake.raw_patterns(), symmetry, wedge, radius)
  }

  flake
}

simd fn spread_fully(edit patterns: [u16], wedge: [u8], radius: Radius) {
  proved require patterns.size == pattern_count(radius) and wedge.size == size(:full, radius)
  claim every orbit, pattern in patterns { pattern == pattern_from(wedge, :full, orbit, radius) }

  for position in 0..patterns.size / 32 {
    invariant every orbit in 0..32 * position {
      patterns[orbit] == rough_pattern(wedge, orbit, radius)
    }

    first = 32 * position
    row = spread_row(wedge, first, radius)
    edit part = patterns[first..first + 32]
    for k in 0..32 { part[k] = row[k] }
  }

  patterns[0] &= 1

  // The wedge's last byte may have spare bits, which the format ignores.
  orbit_count = grid.orbit_count(radius)
  for edit spare in patterns[orbit_count..orbit_count.round_up(8)] { spare = 0 }

  prove every orbit, pattern in patterns {
    pattern == pattern_from(wedge, :full, orbit, radius)
  } by {
    rough_pattern_is_close(wedge, orbit, radius)
  }
}

inline fn spread_row(wedge: [u8], first: Size, radius: Radius) -> [u16; 32] {
  claim every k in 0..32 { result[k] == rough_pattern(wedge, first + k, radius) }

  word = low_bits.peek_at(wedge, first)
  mirrors = mirror_orbits(first, radius)
  (winners, on_mirrors) = (u32.wrap(word), u32.wrap(mirrors))
  var row = [u16(0); 32]
  for k in 0..32 {
    invariant every j in 0..k { row[j] == rough_pattern(wedge, first + j, radius) }

    prove ((winners >> k) & 1 == 1) == has_bit(word, k) by bits
    prove ((on_mirrors >> k) & 1 == 1) == has_bit(mirrors, k) by bits
    solid: u16 = if (on_mirrors >> k) & 1 == 1 { 0x3f } else { 0xfff }
    row[k] = if (winners >> k) & 1 == 1 { solid } else { 0 }
  }

  row
}

simd fn spread_by_teams(edit patterns: [u16], symmetry: Symmetry, wedge: [u8], radius: Radius) {
  proved require patterns.size == pattern_count(radius)
    and every pattern in patterns { pattern == 0 }
  claim every orbit, pattern in patterns { pattern == pattern_from(wedge, symmetry, orbit, radius) }

  proof grid.sectors_come_last(radius)
  var position = 0
  for done, kind in OrbitKind.all {
    invariant position == first_bit(symmetry, orbits_before(done, radius), radius)
    invariant every orbit, pattern in patterns {
      pattern
        == if orbit < orbits_before(done, radius) {
          pattern_from(wedge, symmetry, orbit, radius)
        } else {
          0
        }
    }

    first = kind.first_orbit(radius)
    count = kind.orbit_count(radius)
    team_count = voting.team_count(symmetry, kind)
    proof kinds_follow_each_other(done, radius)
    spread_orbits(
      edit patterns[first..first + count],
      voting.pattern_by_winners(symmetry, kind),
      wedge,
      position,
      team_count,
    )
    prove every orbit in first..first + count {
      patterns[orbit] == pattern_from(wedge, symmetry, orbit, radius)
    } by {
      bits_of_one_kind(symmetry, kind, orbit - first, radius)
      unfold pattern_from(wedge, symmetry, orbit, radius)
    }

    proof bits_of_one_kind(symmetry, kind, count, radius)
    position += count * team_count
  }
}

// Looks up the patterns of some orbits of one kind, whose winners start at the bit `start`.
inline fn spread_orbits(
  edit orbits: [u16],
  patterns: [u16],
  wedge: [u8],
  start: Int,
  team_count: OrbitSize,
) {
  proved require patterns.size == 1 << team_count and start >= 0
  claim every k, pattern in orbits {
    pattern == patterns[low_bits.number_at(wedge, start + k * team_count, team_count)]
  }

  mask = (u64(1) << team_count) - 1
  var k = 0
  while k + 4 <= orbits.size {
    invariant 0 <= k <= orbits.size
    invariant every j in 0..k {
      orbits[j] == patterns[low_bits.number_at(wedge, start + j * team_count, team_count)]
    }

    var winners = low_bits.peek_at(wedge, start + k * team_count)
    for i in 0..4 {
      invariant low_bits.word_matches(winners, wedge, start + (k + i) * team_count, 0, 48 - 12 * i)
      invariant every j in 0..k + i {
        orbits[j] == patterns[low_bits.number_at(wedge, start + j * team_count, team_count)]
      }

      proof low_bits.field_is_number(winners, wedge, start + (k + i) * team_count, 0, team_count)
      proof low_bits.right_shift_matches(
        winners,
        wedge,
        start + (k + i) * team_count,
        48 - 12 * i,
        team_count,
      )
      orbits[k + i] = patterns[Int(winners & mask)]
      winners >>= team_count
    }

    k += 4
  }

  for last in k..orbits.size {
    invariant every j in 0..last {
      orbits[j] == patterns[low_bits.number_at(wedge, start + j * team_count, team_count)]
    }

    winners = low_bits.peek_at(wedge, start + last * team_count)
    proof low_bits.field_is_number(winners, wedge, start + last * team_count, 0, team_count)
    orbits[last] = patterns[Int(winners & mask)]
  }
}
