// Copies a wedge around the grid.
part of wedge

// The flawless flake that's made of copies of the wedge.
inline fn spread(symmetry: Symmetry, wedge: [u8], radius: Radius) -> Flake {
  proved require wedge.size == size(symmetry, radius)
  claim never panics
  claim result.radius == radius
  claim every orbit, pattern in result.patterns {
    pattern == pattern_from(wedge, symmetry, orbit, radius)
  }

  var flake = Flake.empty(radius)
  if symmetry == :full {
    spread_fully(edit flake.raw_patterns(), wedge, radius)
  } else {
    spread_by_teams(edit flake.raw_patterns(), symmetry, wedge, radius)
  }

  flake
}

simd fn spread_fully(edit patterns: [u16], wedge: [u8], radius: Radius) {
  proved require patterns.size == pattern_count(radius) and wedge.size == size(:full, radius)
  claim every orbit, pattern in patterns { pattern == pattern_from(wedge, :full, orbit, radius) }

  for position in 0..patterns.size / 32 {
    invariant every orbit in 0..32 * position {
      patterns[orbit] == rough_pattern(wedge, orbit, radius)
    }

    first = 32 * position
    row = spread_row(wedge, first, radius)
    edit part = patterns[first..first + 32]
    for k in 0..32 { part[k] = row[k] }
  }

  patterns[0] &= 1

  // The wedge's last byte may have spare bits, which the format ignores.
  orbit_count = grid.orbit_count(radius)
  for edit spare in patterns[orbit_count..orbit_count.round_up(8)] { spare = 0 }

  prove every orbit, pattern in patterns {
    pattern == pattern_from(wedge, :full, orbit, radius)
  } by {
    rough_pattern_is_close(wedge, orbit, radius)
  }
}

inline fn spread_row(wedge: [u8], first: Size, radius: Radius) -> [u16; 32] {
  claim every k in 0..32 { result[k] == rough_pattern(wedge, first + k, radius) }

  word = low_bits.peek_at(wedge, first)
  mirrors = mirror_orbits(first, radius)
  (winners, on_mirrors) = (u32.wrap(word), u32.wrap(mirrors))
  var row = [u16(0); 32]
  for k in 0..32 {
    invariant every j in 0..k { row[j] == rough_pattern(wedge, first + j, radius) }

    prove ((winners >> k) & 1 == 1) == has_bit(word, k) by bits
    prove ((on_mirrors >> k) & 1 == 1) == has_bit(mirrors, k) by bits
    solid: u16 = if (on_mirrors >> k) & 1 == 1 { 0x3f } else { 0xfff }
    row[k] = if (winners >> k) & 1 == 1 { solid } else { 0 }
  }

  row
}

simd fn spread_by_teams(edit patterns: [u16], symmetry: Symmetry, wedge: [u8], radius: Radius) {
  proved require patterns.size == pattern_count(radius)
    and every pattern in patterns { pattern == 0 }
  claim every orbit, pattern in patterns { pattern == pattern_from(wedge, symmetry, orbit, radius) }

  proof grid.sectors_come_last(radius)
  var position = 0
  for done, kind in OrbitKind.all {
    invariant position == first_bit(symmetry, orbits_before(done, radius), radius)
    invariant every orbit, pattern in patterns {
      pattern
        == if orbit < orbits_before(done, radius) {
          pattern_from(wedge, symmetry, orbit, radius)
        } else {
          0
        }
    }

    first = kind.first_orbit(radius)
    count = kind.orbit_count(radius)
    team_count = voting.team_count(symmetry, kind)
    proof kinds_follow_each_other(done, radius)
    spread_orbits(
      edit patterns[first..first + count],
      voting.pattern_by_winners(symmetry, kind),
      wedge,
      position,
      team_count,
    )
    prove every orbit in first..first + count {
      patterns[orbit] == pattern_from(wedge, symmetry, orbit, radius)
    } by {
      bits_of_one_kind(symmetry, kind, orbit - first, radius)
    }

    proof bits_of_one_kind(symmetry, kind, count, radius)
    position += count * team_count
  }
}

// Looks up the patterns of some orbits of one kind, whose winners start at the bit `start`.
inline fn spread_orbits(
  edit orbits: [u16],
  patterns: [u16],
  wedge: [u8],
  start: Int,
  team_count: OrbitSize,
) {
  proved require patterns.size == 1 << team_count and start >= 0
  claim every k, pattern in orbits {
    pattern == patterns[low_bits.number_at(wedge, start + k * team_count, team_count)]
  }

  mask = (u64(1) << team_count) - 1
  var k = 0
  while k + 4 <= orbits.size {
    invariant every j in 0..k {
      orbits[j] == patterns[low_bits.number_at(wedge, start + j * team_count, team_count)]
    }

    var winners = low_bits.peek_at(wedge, start + k * team_count)
    for i in 0..4 {
      invariant low_bits.word_matches(winners, wedge, start + (k + i) * team_count, 0, 48 - 12 * i)

      // Each orbit so far has the pattern that its winners in the wedge stand for.
      invariant every j in 0..k + i {
        orbits[j] == patterns[low_bits.number_at(wedge, start + j * team_count, team_count)]
      }

      proof low_bits.field_is_number(winners, wedge, start + (k + i) * team_count, 0, team_count)
      orbits[k + i] = patterns[Int(winners & mask)]
      winners >>= team_count
    }

    k += 4
  }

  for last in k..orbits.size {
    invariant every j in 0..last {
      orbits[j] == patterns[low_bits.number_at(wedge, start + j * team_count, team_count)]
    }

    winners = low_bits.peek_at(wedge, start + last * team_count)
    proof low_bits.field_is_number(winners, wedge, start + last * team_count, 0, team_count)
    orbits[last] = patterns[Int(winners & mask)]
  }
}
