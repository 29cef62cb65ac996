test "the majority wins, and a tie falls to air" {
  spine = verdicts(:full)[first_slot(:spine)..]
  expect spine[0b011_011].winners == 1
  expect spine[0b010_101].winners == 0
  expect spine[0b000_001].winners == 0
}

test "the centre is never a flaw" {
  expect tables.flaw_counts[first_slot(:centre)..].all(counts => counts == [0; 16])
}

// Orbits share no cells, so a wedge that's the best in each of them is the best for the flake.
test "for every pattern of every orbit, no other winners leave fewer flaws" {
  symmetry = each(Symmetry.all)
  kind = each(OrbitKind.all)
  patterns = pattern_by_winners(symmetry, kind)
  for pattern in 0..1 << kind.cell_count {
    slot = first_slot(kind) + pattern
    outcome = verdicts(symmetry)[slot]
    expect outcome.dissenters == u16(pattern) ^ patterns[outcome.winners]
    flaws = outcome.dissenters.count_ones()
    expect flaw_counts(slot)[Int(symmetry)] == flaws
    expect flaws == 0 or patterns.all(other => (u16(pattern) ^ other).count_ones() >= flaws)
  }
}
