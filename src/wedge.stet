// Folds a flake into one majority-voted wedge and its flaws, and unfolds it again.
import masks
import cursor/low_bits
import ./flake { Flake, block_size }
import ./grid { OrbitKind, Place, Radius }
import ./symmetry { Symmetry }
import ./voting { Verdict }

pub data Folded {
  symmetry: Symmetry,
  wedge: List<u8>,    // each orbit's winners in turn, lowest bit first, padded with zeros
  flaws: List<Size>,  // the numbers of the cells that disagree with the wedge, in rising order
}

// How many bytes a wedge takes.
pub inline fn size(symmetry: Symmetry, radius: Radius) -> Size {
  OrbitKind.all
    .sum(kind => kind.orbit_count(radius) * voting.team_count(symmetry, kind))
    .ceil_div(8)
}

// How many flaws `fold` would list under each symmetry, by its position in the table.
pub simd fn count_flaws(flake: Flake) -> [Int; 16] {
  var totals = [0; 16]

  // An orbit has at most six flaws, so the counts for this many fit in 16 bits.
  slab_size = 128 * block_size
  for slab in 0..flake.patterns.size by slab_size {
    var counts = [u16(0); 16]
    for first in slab..min(slab + slab_size, flake.patterns.size) by block_size {
      block = flake.block(first)
      each_bit(survey(block, first, flake.radius).mixed, k => {
        more = voting.flaw_counts[slot(first + k, block[k], flake.radius)]
        for i in 0..16 { counts[i] +%= u16(more[i]) }
      })
    }

    for i in 0..16 { totals[i] += counts[i] }
  }

  totals
}

// Which orbits of a block are all ice, and which have both ice and air. Only those can have flaws,
// and most flakes have few of them.
data Survey { solid: u64, mixed: u64 }

inline fn survey(block: [u16], first: Size, radius: Radius) -> Survey {
  require block.size == block_size

  on_mirrors = mirror_orbits(first, radius)
  centre = if first == 0 { u64(block[0]) } else { 0 }
  solid = (masks.bitmask_x64(k => block[k] == 0x3f) & on_mirrors)
    | masks.bitmask_x64(k => block[k] == 0xfff)
    | centre
  Survey { solid, mixed: masks.bitmask_x64(k => block[k] != 0) & ~solid }
}

// A mask of the orbits in a block that lie on mirror lines.
inline fn mirror_orbits(first: Size, radius: Radius) -> u64 {
  count = OrbitKind.sector.first_orbit(radius) - first
  if count >= 64 { u64.max_value() } else if count <= 0 { 0 } else { (u64(1) << count) - 1 }
}

// Where the voting tables have this pattern of this orbit, which can't be the centre.
inline fn slot(orbit: Size, pattern: u16, radius: Radius) -> Size {
  mirror_start = if orbit > radius { voting.first_slot(:seam) } else { voting.first_slot(:spine) }
  Int(pattern) + Int(orbit < OrbitKind.sector.first_orbit(radius)) * mirror_start
}

inline fn each_bit(mask: u64, visit: fn(masks.Lane64)) {
  var left = mask
  while left != 0 {
    visit(left.trailing_zeros())
    left &= left - 1
  }
}

pub fn Folded.empty() -> Folded { Folded { symmetry: :full, wedge: [], flaws: [] } }

pub fn fold(flake: Flake, symmetry: Symmetry) -> Folded {
  var folded = Folded.empty()
  folded.refill(flake, symmetry)
  folded
}

// Does what `fold` does, but reuses the lists.
pub inline fn Folded.refill(edit self, flake: Flake, symmetry: Symmetry) {
  @symmetry = symmetry
  @flaws.clear()

  // Whole words are stored, so there has to be room past the end.
  wedge_size = size(symmetry, flake.radius)
  @wedge.grow_to(wedge_size + 8, 0)
  if symmetry == :full {
    fold_fully(flake, edit @wedge, edit @flaws)
  } else {
    fold_by_teams(flake, symmetry, edit @wedge, edit @flaws)
  }

  @wedge.truncate(wedge_size)
}

// With six mirrors, each orbit is one team. So its bit of the wedge needs no vote unless it's
// mixed.
simd fn fold_fully(flake: Flake, edit wedge: [u8], edit flaws: List<Size>) {
  verdicts = voting.verdicts(:full)
  for first in 0..flake.patterns.size by block_size {
    block = flake.block(first)
    orbits = survey(block, first, flake.radius)
    var winners = orbits.solid
    each_bit(orbits.mixed, k => {
      verdict = verdicts[slot(first + k, block[k], flake.radius)]
      winners |= u64(verdict.winners) <<% k
      list_flaws(edit flaws, Place { orbit: first + k, member: 0 }.number(flake.radius), verdict)
    })

    wedge.store_le64(first / 8, winners)
  }
}

simd fn fold_by_teams(flake: Flake, symmetry: Symmetry, edit wedge: [u8], edit flaws: List<Size>) {
  var word = u64(0), pending = 0, at = 0
  for kind in OrbitKind.all {
    verdicts = voting.verdicts(symmetry)[voting.first_slot(kind)..]
    team_count = voting.team_count(symmetry, kind)
    orbits = flake.orbits(kind)
    for first in 0..orbits.size by 64 {
      block = orbits[first..].first_items(64)

      // The flaws are listed afterward, to keep a branch that's hard to predict out of this loop.
      var flawed = u64(0), k = 0
      while k + 4 <= block.size {
        var winners = u64(0), any_flawed = u64(0)
        for i in reverse 0..4 {
          verdict = verdicts[block[k + i]]
          winners = (winners <<% team_count) | u64(verdict.winners)
          any_flawed = (any_flawed <<% 1) | u64(verdict.dissenters != 0)
        }

        flawed |= any_flawed <<% k
        low_bits.add_bits(edit word, edit pending, winners, 4 * team_count)
        low_bits.flush_bytes(edit wedge, edit at, edit word, edit pending)
        k += 4
      }

      for last in k..block.size {
        verdict = verdicts[block[last]]
        flawed |= u64(verdict.dissenters != 0) <<% last
        low_bits.add_bits(edit word, edit pending, u64(verdict.winners), team_count)
      }

      low_bits.flush_bytes(edit wedge, edit at, edit word, edit pending)
      each_bit(flawed, i => {
        first_cell = kind.first_cell(flake.radius) + (first + i) * kind.cell_count
        list_flaws(edit flaws, first_cell, verdicts[block[i]])
      })
    }
  }
}

inline fn list_flaws(edit flaws: List<Size>, first_cell: Size, verdict: Verdict) {
  each_bit(u64(verdict.dissenters), member => flaws.push(first_cell + member))
}

pub inline fn unfold(symmetry: Symmetry, wedge: [u8], flaws: [Size], radius: Radius) -> Flake {
  var flake = Flake.empty(radius)
  if symmetry == :full {
    spread_fully(edit flake, wedge)
  } else {
    spread_by_teams(edit flake, symmetry, wedge)
  }

  for flaw in flaws { flake.flip(flaw) }
  flake
}

simd fn spread_fully(edit flake: Flake, wedge: [u8]) {
  radius = flake.radius
  for first in 0..flake.patterns.size by 32 {
    winners = u32.wrap(low_bits.peek_at(wedge, first))
    on_mirrors = u32.wrap(mirror_orbits(first, radius))
    edit row = flake.patterns[first..first + 32]
    var patterns = [u16(0); 32]
    for k in 0..32 {
      solid: u16 = if (on_mirrors >> k) & 1 == 1 { 0x3f } else { 0xfff }
      patterns[k] = if (winners >> k) & 1 == 1 { solid } else { 0 }
    }

    for k in 0..32 { row[k] = patterns[k] }
  }

  flake.patterns[0] &= 1

  // The wedge's last byte may have spare bits, which the format ignores.
  orbit_count = grid.orbit_count(radius)
  for edit spare in flake.patterns[orbit_count..orbit_count.round_up(8)] { spare = 0 }
}

simd fn spread_by_teams(edit flake: Flake, symmetry: Symmetry, wedge: [u8]) {
  var position = 0
  for kind in OrbitKind.all {
    patterns = voting.pattern_by_winners(symmetry, kind)
    team_count = voting.team_count(symmetry, kind)
    mask = (u64(1) << team_count) - 1
    edit orbits = flake.orbits(kind)
    var k = 0
    while k + 4 <= orbits.size {
      var winners = low_bits.peek_at(wedge, position + k * team_count)
      for i in 0..4 {
        orbits[k + i] = patterns[Int(winners & mask)]
        winners >>= team_count
      }

      k += 4
    }

    for last in k..orbits.size {
      orbits[last] = patterns[Int(low_bits.peek_at(wedge, position + last * team_count) & mask)]
    }

    position += orbits.size * team_count
  }
}
