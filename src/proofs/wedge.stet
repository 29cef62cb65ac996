// The lemmas behind the claims on folding and unfolding.
part of wedge

// How many orbits the first few kinds have.
spec fn orbits_before(kinds: Int, radius: Radius) -> Int {
  if 0 <= kinds < 4 { OrbitKind.all[kinds].first_orbit(radius) } else { grid.orbit_count(radius) }
}

proof fn kinds_follow_each_other(position: Int, radius: Radius) {
  require 0 <= position < 4

  spec kind = OrbitKind.all[position]
  claim orbits_before(position + 1, radius) == kind.first_orbit(radius) + kind.orbit_count(radius)
  claim orbits_before(position + 1, radius) <= grid.orbit_count(radius)

  grid.sectors_come_last(radius)
}

proof fn bits_of_one_kind(symmetry: Symmetry, kind: OrbitKind, count: Int, radius: Radius) {
  require 0 <= count <= kind.orbit_count(radius)

  spec first = kind.first_orbit(radius)
  claim first_bit(symmetry, first + count, radius)
    == first_bit(symmetry, first, radius) + count * voting.team_count(symmetry, kind)
  claim if count < kind.orbit_count(radius) { kind_of(first + count, radius) == kind }

  if count > 0 { bits_of_one_kind(symmetry, kind, count - 1, radius) }
}

proof fn size_holds_every_bit(symmetry: Symmetry, radius: Radius) {
  claim size(symmetry, radius) == first_bit(symmetry, grid.orbit_count(radius), radius).ceil_div(8)

  grid.sectors_come_last(radius)
  bits_of_one_kind(symmetry, :centre, 1, radius)
  bits_of_one_kind(symmetry, :spine, OrbitKind.spine.orbit_count(radius), radius)
  bits_of_one_kind(symmetry, :seam, OrbitKind.seam.orbit_count(radius), radius)
  bits_of_one_kind(symmetry, :sector, OrbitKind.sector.orbit_count(radius), radius)
}

// With six mirrors, a wedge has one bit for each orbit.
proof fn one_bit_each(wedge: [u8], orbit: Int, radius: Radius) {
  require orbit >= 0
  claim first_bit(:full, orbit, radius) == orbit
  claim winners_in(wedge, :full, orbit, radius) == low_bits.bit_at(wedge, orbit)

  voting.six_mirrors_make_one_team(kind_of(orbit, radius))
  if orbit > 0 {
    voting.six_mirrors_make_one_team(kind_of(orbit - 1, radius))
    one_bit_each(wedge, orbit - 1, radius)
  }
}

// What `spread_row` makes of an orbit. It's wrong only for the centre and the wedge's spare bits.
spec fn rough_pattern(wedge: [u8], orbit: Int, radius: Radius) -> u16 {
  if low_bits.bit_at(wedge, orbit) == 0 { return 0 }
  if orbit < OrbitKind.sector.first_orbit(radius) { 0x3f } else { 0xfff }
}

proof fn rough_pattern_is_close(wedge: [u8], orbit: Int, radius: Radius) {
  require orbit >= 0, wedge.size == size(:full, radius)

  spec rough = rough_pattern(wedge, orbit, radius)
  spec count = grid.orbit_count(radius)
  claim pattern_from(wedge, :full, orbit, radius)
    == if orbit == 0 { rough & 1 } else if count <= orbit < count.round_up(8) { 0 } else { rough }

  size_holds_every_bit(:full, radius)
  one_bit_each(wedge, count, radius)
  one_bit_each(wedge, orbit, radius)
  voting.six_mirrors_make_one_team(kind_of(orbit, radius))
  unfold pattern_from(wedge, :full, orbit, radius)
}
