// Why a flake comes back, and why no other wedge does better.
part of wedge

// Whatever unfolds from a flake's own wedge and flaws is that flake.
pub proof fn only_one_unfolding(flake: Flake, copy_of_it: Flake, symmetry: Symmetry, wedge: [u8]) {
  require copy_of_it.radius == flake.radius, is_voted(wedge, flake, symmetry)
  require is_unfolding(copy_of_it, symmetry, wedge, outvoted(flake, symmetry))
  claim copy_of_it == flake

  bits.ones_are_exact(dissent(flake, symmetry), grid.cell_count(flake.radius))
  prove every cell in 0..grid.cell_count(flake.radius) {
    copy_of_it.is_ice(cell) == flake.is_ice(cell)
  } by {
    flaws_make_up_the_difference(flake, symmetry, wedge, cell)
  }

  cells_decide(copy_of_it, flake)
}

proof fn flaws_make_up_the_difference(flake: Flake, symmetry: Symmetry, wedge: [u8], cell: Size) {
  require is_voted(wedge, flake, symmetry), cell < grid.cell_count(flake.radius)
  claim flake.is_ice(cell)
    == (ice_from(wedge, symmetry, cell, flake.radius) != is_set(dissent(flake, symmetry), cell))

  spec orbit = Place.of(cell, flake.radius).orbit
  spec kind = kind_of(orbit, flake.radius)
  winners_are_spelt(flake, symmetry, orbit)
  bits.run_reads_back(
    verdict_on(flake, symmetry, orbit).winners,
    wedge,
    wedge_bits(flake, symmetry),
    first_bit(symmetry, orbit, flake.radius),
    voting.team_count(symmetry, kind),
  )
  prove verdict_on(flake, symmetry, orbit).dissenters
    == flake.patterns[orbit] ^ pattern_from(wedge, symmetry, orbit, flake.radius)
  unfold dissent(flake, symmetry)
}

// For each cell, whether the wedge gets it wrong.
spec fn errors(flake: Flake, symmetry: Symmetry, wedge: [u8]) -> List<Bool> {
  opaque

  range_list(0, grid.cell_count(flake.radius))
    .map(cell => flake.is_ice(cell) != ice_from(wedge, symmetry, cell, flake.radius))
}

pub proof fn rival_needs_as_many(flake: Flake, symmetry: Symmetry, wedge: [u8], flaws: [Int]) {
  require is_unfolding(flake, symmetry, wedge, flaws)
  claim flaws.size >= outvoted(flake, symmetry).size

  spec wrong = errors(flake, symmetry, wedge)
  rival_errs_as_often(flake, symmetry, wedge, grid.orbit_count(flake.radius))

  each_error_takes_a_flaw(wrong, flaws, grid.cell_count(flake.radius))
}

proof fn rival_errs_as_often(flake: Flake, symmetry: Symmetry, wedge: [u8], orbits: Size) {
  require orbits <= grid.orbit_count(flake.radius)
  claim ones(errors(flake, symmetry, wedge), first_cell(orbits, flake.radius)).size
    >= flaws_before(flake, symmetry, orbits).size

  if orbits > 0 {
    spec orbit = orbits - 1
    spec kind = kind_of(orbit, flake.radius)
    spec wrong = flake.patterns[orbit] ^ pattern_from(wedge, symmetry, orbit, flake.radius)
    rival_errs_as_often(flake, symmetry, wedge, orbit)
    orbit_adds_its_flaws(flake, symmetry, orbit)
    errors_are_spelt(flake, symmetry, wedge, orbit)
    bits.ones_are_counted(
      wrong,
      errors(flake, symmetry, wedge),
      first_cell(orbit, flake.radius),
      kind.cell_count,
    )
    voting.verdict_is_best(
      symmetry,
      kind,
      flake.patterns[orbit],
      winners_in(wedge, symmetry, orbit, flake.radius),
    )
    unfold pattern_from(wedge, symmetry, orbit, flake.radius)
  }
}

proof fn errors_are_spelt(flake: Flake, symmetry: Symmetry, wedge: [u8], orbit: Size) {
  require orbit < grid.orbit_count(flake.radius)

  spec first = first_cell(orbit, flake.radius)
  spec count = kind_of(orbit, flake.radius).cell_count
  spec wrong = flake.patterns[orbit] ^ pattern_from(wedge, symmetry, orbit, flake.radius)
  claim spells(wrong, errors(flake, symmetry, wedge), first, count)
  claim first_cell(orbit + 1, flake.radius) == first + count

  prove flake.patterns[orbit] <= solid_pattern(orbit, flake.radius)
  unfold errors(flake, symmetry, wedge)
  prove every k in 0..64 {
    has_bit(wrong, k) == (k < count and is_set(errors(flake, symmetry, wedge), first + k))
  } by {
    if k < count {
      grid.number_leads_back(Place { orbit, member: k }, flake.radius)
    } else {
      cases kind_of(orbit, flake.radius)
    }
  }
}

proof fn each_error_takes_a_flaw(wrong: [Bool], flaws: [Int], end: Int) {
  require every cell in 0..end {
    if is_set(wrong, cell) { flaws.count_of(cell) > 0 }
  }

  claim ones(wrong, end).size <= flaws.count(flaw => flaw < end)

  if end > 0 { each_error_takes_a_flaw(wrong, flaws, end - 1) }
}
