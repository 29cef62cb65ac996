// Finds the orbits that can have flaws, and counts those under all the symmetries at once.
part of wedge

// Which of a flake's orbits are all ice, and which have both ice and air. Only those can have
// flaws, and most flakes have few of them.
pub type Survey { blocks: List<BlockSurvey>, pub readonly mixed_count: flaw_list.Count }

data BlockSurvey { solid: u64, mixed: u64 }

pub spec fn Survey.describes(self, flake: Flake) -> Bool {
  @blocks.size * block_size == flake.patterns.size
    and every position, block in @blocks { block.describes(flake, position * block_size) }
}

spec fn BlockSurvey.describes(self, flake: Flake, first: Int) -> Bool {
  every k in 0..block_size {
    pattern = flake.patterns.get(first + k) else 0
    is_solid = pattern == solid_pattern(first + k, flake.radius)
    has_bit(@solid, k) == (pattern != 0 and is_solid)
      and has_bit(@mixed, k) == (pattern != 0 and not is_solid)
  }
}

pub fn Survey.empty() -> Survey { Survey { blocks: [], mixed_count: 0 } }

// Surveys a flake in place of the last one, in the same list.
pub simd fn Survey.refill(edit self, flake: Flake) {
  claim never panics
  claim @describes(flake)

  @blocks.clear()
  var mixed_count = 0
  for position in 0..flake.patterns.size / block_size {
    orbits = BlockSurvey.of(flake, position * block_size)
    @blocks.push(orbits)
    mixed_count += orbits.mixed.count_ones()
  }

  @mixed_count = mixed_count
}

inline fn BlockSurvey.of(flake: Flake, first: Size) -> BlockSurvey {
  claim result.describes(flake, first)

  var row = [u16(0); block_size]
  block = flake.block(first)
  for k in 0..block_size { row[k] = block[k] }

  centre = if first == 0 { u64(block[0]) } else { 0 }
  solid = (masks.bitmask_x64(k => row[k] == 0x3f) & mirror_orbits(first, flake.radius))
    | masks.bitmask_x64(k => row[k] == 0xfff)
    | centre
  BlockSurvey { solid, mixed: masks.bitmask_x64(k => row[k] != 0) & ~solid }
}

// How many flaws the flake would have under each symmetry, by its position in the table.
pub simd fn count_flaws(flake: Flake, survey: Survey) -> [Int; 16] {
  proved require survey.describes(flake)
  claim never panics
  claim every i in 0..16 { result[i] == outvoted(flake, Symmetry.all[i]).size }

  var totals = [0; 16]

  // An orbit has at most six flaws, so the counts for this many blocks fit in 16 bits.
  slab_size = 128
  var slab = 0
  while slab < survey.blocks.size {
    invariant every i in 0..16 {
      totals[i] == flaws_before(flake, Symmetry.all[i], slab * block_size).size
    }

    end = min(slab + slab_size, survey.blocks.size)
    var counts = [u16(0); 16]
    for position in slab..end {
      invariant are_counts(counts, flake, slab * block_size, position * block_size)

      count_in_block(
        edit counts,
        flake,
        survey.blocks[position],
        position * block_size,
        slab * block_size,
      )
    }

    for i in 0..16 { totals[i] += counts[i] }
    slab = end
  }

  prove every i in 0..16 { totals[i] == outvoted(flake, Symmetry.all[i]).size } by {
    flaws_end(flake, Symmetry.all[i], slab * block_size)
  }

  totals
}

// Adds a block's flaws to the counts of those since the orbit `start`.
inline fn count_in_block(
  edit counts: [u16; 16],
  flake: Flake,
  orbits: BlockSurvey,
  first: Size,
  start: Size,
) {
  proved require orbits.describes(flake, first) and start <= first <= start + 127 * block_size
  proved require are_counts(counts, flake, start, first)
  claim are_counts(counts, flake, start, first + block_size)

  block = flake.block(first)
  var left = orbits.mixed
  proof counts_skip(counts, flake, orbits, start, first, 0, left)
  while left != 0 {
    invariant is_rest_of(left, orbits.mixed)

    k = take_lowest(edit left)
    spec before = counts
    more = voting.flaw_counts(slot(first + k, block[k], flake))
    for i in 0..16 { counts[i] +%= u16(more[i]) }
    prove every i in 0..16 {
      more[i] == verdict_on(flake, Symmetry.all[i], first + k).dissenters.count_ones()
    }

    proof counts_grow(before, counts, more, flake, start, first + k)
    proof counts_skip(counts, flake, orbits, start, first, k + 1, left)
  }
}

// A mask of the orbits in a block that lie on mirror lines.
inline fn mirror_orbits(first: Size, radius: Radius) -> u64 {
  claim every k in 0..64 {
    has_bit(result, k) == (first + k < OrbitKind.sector.first_orbit(radius))
  }

  count = OrbitKind.sector.first_orbit(radius) - first
  if count >= 64 { u64.max_value() } else if count <= 0 { 0 } else { (u64(1) << count) - 1 }
}

// Where the voting tables have this pattern of this orbit, which can't be the centre.
inline fn slot(orbit: Size, pattern: u16, flake: Flake) -> Size {
  claim if orbit > 0 {
    result == voting.first_slot(kind_of(orbit, flake.radius)) + pattern
  }

  radius = flake.radius
  mirror_start = if orbit > radius { voting.first_slot(:seam) } else { voting.first_slot(:spine) }
  Int(pattern) + Int(orbit < OrbitKind.sector.first_orbit(radius)) * mirror_start
}
