// The lemmas behind the claims on folding and unfolding.
part of wedge

// How many orbits the first few kinds have.
spec fn orbits_before(kinds: Int, radius: Radius) -> Int {
  if 0 <= kinds < 4 { OrbitKind.all[kinds].first_orbit(radius) } else { grid.orbit_count(radius) }
}

proof fn kinds_follow_each_other(position: Int, radius: Radius) {
  require 0 <= position < 4

  spec kind = OrbitKind.all[position]
  claim orbits_before(position + 1, radius) == kind.first_orbit(radius) + kind.orbit_count(radius)
  claim orbits_before(position + 1, radius) <= grid.orbit_count(radius)
}

proof fn bits_of_one_kind(symmetry: Symmetry, kind: OrbitKind, count: Int, radius: Radius) {
  require 0 <= count <= kind.orbit_count(radius)

  spec first = kind.first_orbit(radius)
  claim first_bit(symmetry, first + count, radius)
    == first_bit(symmetry, first, radius) + count * voting.team_count(symmetry, kind)
  claim if count < kind.orbit_count(radius) { kind_of(first + count, radius) == kind }

  if count > 0 { bits_of_one_kind(symmetry, kind, count - 1, radius) }
}

proof fn size_holds_every_bit(symmetry: Symmetry, radius: Radius) {
  claim size(symmetry, radius) == first_bit(symmetry, grid.orbit_count(radius), radius).ceil_div(8)

  grid.sectors_come_last(radius)
  bits_of_one_kind(symmetry, :spine, OrbitKind.spine.orbit_count(radius), radius)
  bits_of_one_kind(symmetry, :seam, OrbitKind.seam.orbit_count(radius), radius)
  bits_of_one_kind(symmetry, :sector, OrbitKind.sector.orbit_count(radius), radius)
}

// With six mirrors, a wedge has one bit for each orbit.
proof fn one_bit_each(wedge: [u8], orbit: Int, radius: Radius) {
  require orbit >= 0
  claim first_bit(:full, orbit, radius) == orbit
  claim winners_in(wedge, :full, orbit, radius) == low_bits.bit_at(wedge, orbit)

  if orbit > 0 { one_bit_each(wedge, orbit - 1, radius) }
}

// What `spread_row` makes of an orbit. It's wrong only for the centre and the wedge's spare bits.
spec fn rough_pattern(wedge: [u8], orbit: Int, radius: Radius) -> u16 {
  if low_bits.bit_at(wedge, orbit) == 0 { return 0 }
  if orbit < OrbitKind.sector.first_orbit(radius) { 0x3f } else { 0xfff }
}

proof fn rough_pattern_is_close(wedge: [u8], orbit: Int, radius: Radius) {
  require orbit >= 0, wedge.size == size(:full, radius)

  spec rough = rough_pattern(wedge, orbit, radius)
  spec count = grid.orbit_count(radius)
  claim pattern_from(wedge, :full, orbit, radius)
    == if orbit == 0 { rough & 1 } else if count <= orbit < count.round_up(8) { 0 } else { rough }

  size_holds_every_bit(:full, radius)
  one_bit_each(wedge, count, radius)
  one_bit_each(wedge, orbit, radius)
  voting.six_mirrors_make_one_team(kind_of(orbit, radius))
}

spec fn flaws_before(flake: Flake, symmetry: Symmetry, orbit: Size) -> List<Int> {
  ones(dissent(flake, symmetry), first_cell(orbit, flake.radius))
}

// Whether these are the numbers of flaws in some orbits, under each symmetry.
spec fn are_counts(counts: [u16; 16], flake: Flake, start: Size, end: Size) -> Bool {
  every i in 0..16 {
    spec symmetry = Symmetry.all[i]
    counts[i] <= 6 * (end - start)
      and counts[i]
        == flaws_before(flake, symmetry, end).size - flaws_before(flake, symmetry, start).size
  }
}

proof fn dissenters_are_spelt(flake: Flake, symmetry: Symmetry, orbit: Size) {
  require orbit < flake.patterns.size

  spec first = first_cell(orbit, flake.radius)
  spec count = kind_of(orbit, flake.radius).cell_count
  spec dissenters = verdict_on(flake, symmetry, orbit).dissenters
  claim spells(dissenters, dissent(flake, symmetry), first, count)
  claim first_cell(orbit + 1, flake.radius) == first + count
  claim dissenters.count_ones() <= 6
  claim if flake.patterns[orbit] == 0
      or flake.patterns[orbit] == solid_pattern(orbit, flake.radius) {
    dissenters == 0
  }

  grid.sectors_come_last(flake.radius)
  prove flake.patterns[orbit] <= solid_pattern(orbit, flake.radius)
  voting.flaws_are_few(symmetry, kind_of(orbit, flake.radius), flake.patterns[orbit])
  prove every k in 0..64 {
    has_bit(dissenters, k) == (k < count and is_set(dissent(flake, symmetry), first + k))
  } by {
    if k < count {
      prove Place.of(first + k, flake.radius) == Place { orbit, member: k }
    }
  }
}

proof fn elected_grows(flake: Flake, symmetry: Symmetry, few: Int, more: Int) {
  require few <= more
  decreases more - few
  claim elected(flake, symmetry, few).is_prefix_of(elected(flake, symmetry, more))

  if few < more { elected_grows(flake, symmetry, few, more - 1) }
}

proof fn winners_are_spelt(flake: Flake, symmetry: Symmetry, orbit: Int) {
  require 0 <= orbit < grid.orbit_count(flake.radius)

  spec first = first_bit(symmetry, orbit, flake.radius)
  spec count = voting.team_count(symmetry, kind_of(orbit, flake.radius))
  spec winners = verdict_on(flake, symmetry, orbit).winners
  claim spells(winners, wedge_bits(flake, symmetry), first, count)
  claim first + count <= wedge_bits(flake, symmetry).size

  unfold wedge_bits(flake, symmetry)
  voting.verdict_is_exact(symmetry, kind_of(orbit, flake.radius), flake.patterns[orbit])
  elected_grows(flake, symmetry, orbit + 1, grid.orbit_count(flake.radius))
}

// With six mirrors, an orbit's one winner is ice if its cells all are, and air if none is.
proof fn one_winner_each(flake: Flake, orbit: Int) {
  require orbit >= 0

  spec run = wedge_bits(flake, :full)
  spec pattern = flake.patterns.get(orbit) else 0
  spec winners = verdict_on(flake, :full, orbit).winners
  claim run.size == grid.orbit_count(flake.radius)
  claim if pattern == 0 { not is_set(run, orbit) } else { winners == Int(is_set(run, orbit)) }
  claim if pattern != 0 and pattern == solid_pattern(orbit, flake.radius) { is_set(run, orbit) }

  one_bit_each([], grid.orbit_count(flake.radius), flake.radius)
  if orbit < grid.orbit_count(flake.radius) {
    spec kind = kind_of(orbit, flake.radius)
    one_bit_each([], orbit, flake.radius)
    voting.six_mirrors_make_one_team(kind)
    voting.verdict_is_exact(:full, kind, pattern)
    dissenters_are_spelt(flake, :full, orbit)
    winners_are_spelt(flake, :full, orbit)
    prove has_bit(winners, 0) == is_set(run, orbit)
  }
}

// The orbits that fill up the last block have no flaws.
proof fn flaws_end(flake: Flake, symmetry: Symmetry, orbit: Size) {
  require grid.orbit_count(flake.radius) <= orbit <= flake.patterns.size
  claim flaws_before(flake, symmetry, orbit) == outvoted(flake, symmetry)

  bits.zeros_add_nothing(
    dissent(flake, symmetry),
    grid.cell_count(flake.radius),
    first_cell(orbit, flake.radius),
  )
}

// Nor do those between one mixed orbit and the next.
proof fn flaws_skip(
  flake: Flake,
  symmetry: Symmetry,
  orbits: BlockSurvey,
  first: Size,
  from: Int,
  left: u64,
) {
  require first + block_size <= flake.patterns.size, orbits.describes(flake, first)
  require 0 <= from <= left.trailing_zeros()
  require every k in from..64 { has_bit(left, k) == has_bit(orbits.mixed, k) }
  decreases 64 - from
  claim flaws_before(flake, symmetry, first + left.trailing_zeros())
    == flaws_before(flake, symmetry, first + from)

  if from < left.trailing_zeros() {
    dissenters_are_spelt(flake, symmetry, first + from)
    bits.empty_run_adds_nothing(
      dissent(flake, symmetry),
      first_cell(first + from, flake.radius),
      kind_of(first + from, flake.radius).cell_count,
    )
    flaws_skip(flake, symmetry, orbits, first, from + 1, left)
  }
}

proof fn counts_skip(
  counts: [u16; 16],
  flake: Flake,
  orbits: BlockSurvey,
  start: Size,
  first: Size,
  from: Int,
  left: u64,
) {
  require start <= first, first + block_size <= flake.patterns.size, orbits.describes(flake, first)
  require 0 <= from <= left.trailing_zeros()
  require every k in from..64 { has_bit(left, k) == has_bit(orbits.mixed, k) }
  require are_counts(counts, flake, start, first + from)
  claim are_counts(counts, flake, start, first + left.trailing_zeros())

  prove every i in 0..16 {
    flaws_before(flake, Symmetry.all[i], first + left.trailing_zeros())
      == flaws_before(flake, Symmetry.all[i], first + from)
  } by {
    flaws_skip(flake, Symmetry.all[i], orbits, first, from, left)
  }
}

proof fn counts_grow(
  before: [u16; 16],
  after: [u16; 16],
  more: [u8; 16],
  flake: Flake,
  start: Size,
  orbit: Size,
) {
  require start <= orbit < min(flake.patterns.size, start + 128 * block_size)
  require are_counts(before, flake, start, orbit)
  require every i in 0..16 {
    more[i] == verdict_on(flake, Symmetry.all[i], orbit).dissenters.count_ones()
  }

  require every i in 0..16 { after[i] == before[i] +% u16(more[i]) }
  claim are_counts(after, flake, start, orbit + 1)

  prove every i in 0..16 {
    more[i] <= 6
      and flaws_before(flake, Symmetry.all[i], orbit + 1).size
        == flaws_before(flake, Symmetry.all[i], orbit).size + more[i]
  } by {
    orbit_adds_its_flaws(flake, Symmetry.all[i], orbit)
  }
}

proof fn orbit_adds_its_flaws(flake: Flake, symmetry: Symmetry, orbit: Size) {
  require orbit < flake.patterns.size

  spec dissenters = verdict_on(flake, symmetry, orbit).dissenters
  claim flaws_before(flake, symmetry, orbit + 1).size
    == flaws_before(flake, symmetry, orbit).size + dissenters.count_ones()
  claim dissenters.count_ones() <= 6

  dissenters_are_spelt(flake, symmetry, orbit)
  bits.ones_are_counted(
    dissenters,
    dissent(flake, symmetry),
    first_cell(orbit, flake.radius),
    kind_of(orbit, flake.radius).cell_count,
  )
}

proof fn fours_skip(ballots: Ballots, start: Int, end: Int) {
  require 0 <= start <= end, 4 * end <= ballots.patterns.size
  require every four in start..end { not ballots.is_flawed(four) }
  claim ones(ballots.lost, ballots.first_cell + 4 * end * ballots.cell_count)
    == ones(ballots.lost, ballots.first_cell + 4 * start * ballots.cell_count)

  prove every i in 4 * start..4 * end { ballots.verdicts[ballots.patterns[i]].dissenters == 0 } by {
    prove not ballots.is_flawed(i / 4)
  }

  orbits_skip(ballots, 4 * start, 4 * end)
}

proof fn orbits_skip(ballots: Ballots, start: Int, end: Int) {
  require 0 <= start <= end <= ballots.patterns.size
  require every i in start..end { ballots.verdicts[ballots.patterns[i]].dissenters == 0 }
  claim ones(ballots.lost, ballots.first_cell + end * ballots.cell_count)
    == ones(ballots.lost, ballots.first_cell + start * ballots.cell_count)

  if start < end {
    orbits_skip(ballots, start, end - 1)
    bits.empty_run_adds_nothing(
      ballots.lost,
      ballots.first_cell + (end - 1) * ballots.cell_count,
      ballots.cell_count,
    )
  }
}

proof fn spare_bytes_can_go(wedge: [u8], flake: Flake, symmetry: Symmetry) {
  spec run = wedge_bits(flake, symmetry)

  require wedge.size >= size(symmetry, flake.radius), bits.begin_with(wedge, run, run.size)

  claim is_voted(wedge[..size(symmetry, flake.radius)], flake, symmetry)

  size_holds_every_bit(symmetry, flake.radius)
}
