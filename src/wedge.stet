// Folds a flake into one majority-voted wedge and its flaws, and unfolds it again.
import masks
import cursor/low_bits
import ./flake { Flake, block_size }
import ./grid { OrbitKind, Place, Radius }
import ./symmetry { Symmetry }
import ./voting

pub data Folded {
  symmetry: Symmetry,
  wedge: List<u8>,    // each orbit's winners in turn, lowest bit first, padded with zeros
  flaws: List<Size>,  // the numbers of the cells that disagree with the wedge, in rising order
}

// How many bytes a wedge takes.
pub inline fn size(symmetry: Symmetry, radius: Radius) -> Size {
  OrbitKind.all
    .sum(kind => kind.orbit_count(radius) * voting.team_count(symmetry, kind))
    .ceil_div(8)
}

// Which of a flake's orbits are all ice, and which have both ice and air. Only those can have
// flaws, and most flakes have few of them.
pub type Survey { blocks: List<BlockSurvey>, pub readonly mixed_count: Size }

data BlockSurvey { solid: u64, mixed: u64 }

pub fn Survey.of(flake: Flake) -> Survey {
  var survey = Survey.empty()
  survey.refill(flake)
  survey
}

pub fn Survey.empty() -> Survey { Survey { blocks: [], mixed_count: 0 } }

// Does what `Survey.of` does, but reuses the list.
pub simd fn Survey.refill(edit self, flake: Flake) {
  @blocks.clear()
  var mixed_count = 0
  for first in 0..flake.patterns.size by block_size {
    var row = [u16(0); block_size]
    block = flake.block(first)
    for k in 0..block_size { row[k] = block[k] }

    centre = if first == 0 { u64(block[0]) } else { 0 }
    solid = (masks.bitmask_x64(k => row[k] == 0x3f) & mirror_orbits(first, flake.radius))
      | masks.bitmask_x64(k => row[k] == 0xfff)
      | centre
    mixed = masks.bitmask_x64(k => row[k] != 0) & ~solid
    @blocks.push(BlockSurvey { solid, mixed })
    mixed_count += mixed.count_ones()
  }

  @mixed_count = mixed_count
}

// How many flaws `fold` would list under each symmetry, by its position in the table.
pub simd fn count_flaws(flake: Flake, survey: Survey) -> [Int; 16] {
  var totals = [0; 16]

  // An orbit has at most six flaws, so the counts for this many blocks fit in 16 bits.
  slab_size = 128
  for slab in 0..survey.blocks.size by slab_size {
    var counts = [u16(0); 16]
    for position in slab..min(slab + slab_size, survey.blocks.size) {
      first = position * block_size
      block = flake.block(first)
      each_bit(survey.blocks[position].mixed, k => {
        more = voting.flaw_counts(slot(first + k, block[k], flake.radius))
        for i in 0..16 { counts[i] +%= u16(more[i]) }
      })
    }

    for i in 0..16 { totals[i] += counts[i] }
  }

  totals
}

// A mask of the orbits in a block that lie on mirror lines.
inline fn mirror_orbits(first: Size, radius: Radius) -> u64 {
  count = OrbitKind.sector.first_orbit(radius) - first
  if count >= 64 { u64.max_value() } else if count <= 0 { 0 } else { (u64(1) << count) - 1 }
}

// Where the voting tables have this pattern of this orbit, which can't be the centre.
inline fn slot(orbit: Size, pattern: u16, radius: Radius) -> Size {
  mirror_start = if orbit > radius { voting.first_slot(:seam) } else { voting.first_slot(:spine) }
  Int(pattern) + Int(orbit < OrbitKind.sector.first_orbit(radius)) * mirror_start
}

inline fn each_bit(mask: u64, visit: fn(masks.Lane64)) {
  var left = mask
  while left != 0 {
    visit(left.trailing_zeros())
    left &= left - 1
  }
}

pub fn Folded.empty() -> Folded { Folded { symmetry: :full, wedge: [], flaws: [] } }

pub fn fold(flake: Flake, symmetry: Symmetry) -> Folded {
  var folded = Folded.empty()
  folded.refill(flake, Survey.of(flake), symmetry)
  folded
}

// Does what `fold` does, but reuses the lists.
pub inline fn Folded.refill(edit self, flake: Flake, survey: Survey, symmetry: Symmetry) {
  @symmetry = symmetry
  @flaws.clear()

  // Whole words are stored, so there has to be room past the end.
  wedge_size = size(symmetry, flake.radius)
  @wedge.grow_to(wedge_size + 8, 0)
  if symmetry == :full {
    fold_fully(flake, survey, edit @wedge, edit @flaws)
  } else {
    fold_by_teams(flake, symmetry, edit @wedge, edit @flaws)
  }

  @wedge.truncate(wedge_size)
}

// With six mirrors, each orbit is one team. So its bit of the wedge needs no vote unless it's
// mixed.
simd fn fold_fully(flake: Flake, survey: Survey, edit wedge: [u8], edit flaws: List<Size>) {
  verdicts = voting.verdicts(:full)
  for position, orbits in survey.blocks {
    first = position * block_size
    block = flake.block(first)
    var winners = orbits.solid
    each_bit(orbits.mixed, k => {
      verdict = verdicts[slot(first + k, block[k], flake.radius)]
      winners |= u64(verdict.winners) <<% k
      list_flaws(
        edit flaws,
        Place { orbit: first + k, member: 0 }.number(flake.radius),
        verdict.dissenters,
      )
    })

    wedge.store_le64(first / 8, winners)
  }
}

simd fn fold_by_teams(flake: Flake, symmetry: Symmetry, edit wedge: [u8], edit flaws: List<Size>) {
  var word = u64(0), pending = 0, at = 0
  for kind in OrbitKind.all {
    verdicts = voting.verdicts(symmetry)[voting.first_slot(kind)..]
    team_count = voting.team_count(symmetry, kind)
    orbits = flake.orbits(kind)
    first_cell = kind.first_cell(flake.radius)

    // The orbits go four at a time. Those with flaws are marked, and listed after 64 such steps, to
    // keep a branch that's hard to predict out of the inner loop.
    fours = orbits.size / 4
    for first in 0..fours by 64 {
      var flawed = u64(0)
      for step in 0..min(fours - first, 64) {
        four = orbits.chunk(first + step, 4)
        var winners = u64(0), dissenters = u16(0)
        for i in reverse 0..4 {
          winners = (winners <<% team_count) | u64(verdicts[four[i]].winners)
          dissenters |= verdicts[four[i]].dissenters
        }

        flawed |= u64(dissenters != 0) <<% step
        low_bits.add_bits(edit word, edit pending, winners, 4 * team_count)
        low_bits.flush_bytes(edit wedge, edit at, edit word, edit pending)
      }

      each_bit(flawed, step => {
        four = orbits.chunk(first + step, 4)
        var dissenters = u64(0)
        for i in reverse 0..4 {
          dissenters = (dissenters <<% kind.cell_count) | u64(verdicts[four[i]].dissenters)
        }

        list_flaws(edit flaws, first_cell + 4 * (first + step) * kind.cell_count, dissenters)
      })
    }

    for orbit in 4 * fours..orbits.size {
      verdict = verdicts[orbits[orbit]]
      low_bits.add_bits(edit word, edit pending, verdict.winners, team_count)
      list_flaws(edit flaws, first_cell + orbit * kind.cell_count, verdict.dissenters)
    }

    low_bits.flush_bytes(edit wedge, edit at, edit word, edit pending)
  }
}

inline fn list_flaws(edit flaws: List<Size>, first_cell: Size, dissenters: u64) {
  each_bit(dissenters, offset => flaws.push(first_cell + offset))
}

pub inline fn unfold(symmetry: Symmetry, wedge: [u8], flaws: [Size], radius: Radius) -> Flake {
  var flake = Flake.empty(radius)
  if symmetry == :full {
    spread_fully(edit flake, wedge)
  } else {
    spread_by_teams(edit flake, symmetry, wedge)
  }

  for flaw in flaws { flake.flip(flaw) }
  flake
}

simd fn spread_fully(edit flake: Flake, wedge: [u8]) {
  radius = flake.radius
  for first in 0..flake.patterns.size by 32 {
    winners = u32.wrap(low_bits.peek_at(wedge, first))
    on_mirrors = u32.wrap(mirror_orbits(first, radius))
    edit row = flake.patterns[first..first + 32]
    var patterns = [u16(0); 32]
    for k in 0..32 {
      solid: u16 = if (on_mirrors >> k) & 1 == 1 { 0x3f } else { 0xfff }
      patterns[k] = if (winners >> k) & 1 == 1 { solid } else { 0 }
    }

    for k in 0..32 { row[k] = patterns[k] }
  }

  flake.patterns[0] &= 1

  // The wedge's last byte may have spare bits, which the format ignores.
  orbit_count = grid.orbit_count(radius)
  for edit spare in flake.patterns[orbit_count..orbit_count.round_up(8)] { spare = 0 }
}

simd fn spread_by_teams(edit flake: Flake, symmetry: Symmetry, wedge: [u8]) {
  var position = 0
  for kind in OrbitKind.all {
    patterns = voting.pattern_by_winners(symmetry, kind)
    team_count = voting.team_count(symmetry, kind)
    mask = (u64(1) << team_count) - 1
    edit orbits = flake.orbits(kind)
    var k = 0
    while k + 4 <= orbits.size {
      var winners = low_bits.peek_at(wedge, position + k * team_count)
      for i in 0..4 {
        orbits[k + i] = patterns[Int(winners & mask)]
        winners >>= team_count
      }

      k += 4
    }

    for last in k..orbits.size {
      orbits[last] = patterns[Int(low_bits.peek_at(wedge, position + last * team_count) & mask)]
    }

    position += orbits.size * team_count
  }
}
