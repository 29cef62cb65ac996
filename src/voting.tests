test "the majority wins, and a tie falls to air" {
  spine = outcomes(:full, :spine)
  expect spine.winners_by_pattern[0b011_011] == 1
  expect spine.winners_by_pattern[0b010_101] == 0
  expect spine.winners_by_pattern[0b000_001] == 0
}

test "the centre is never a flaw" { expect flaw_counts(:centre).all(counts => counts == [0; 16]) }

// Orbits share no cells, so a wedge that's the best in each of them is the best for the flake.
test "for every pattern of every orbit, no other winners leave fewer flaws" {
  symmetry = each(Symmetry.all)
  kind = each(OrbitKind.all)
  known = outcomes(symmetry, kind)
  expect known.winners_by_pattern.size == 1 << kind.cell_count
  for pattern, winners in known.winners_by_pattern {
    flaws = (u16(pattern) ^ known.pattern_by_winners[winners]).count_ones()
    expect flaw_counts(kind)[pattern][Int(symmetry)] == flaws
    expect flaws == 0
      or known.pattern_by_winners.all(other => (u16(pattern) ^ other).count_ones() >= flaws)
  }
}
