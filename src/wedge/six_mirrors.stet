// Folds a flake by six mirrors, which is the usual case.
part of wedge

// With six mirrors, each orbit is one team. So its bit of the wedge needs no vote unless it's
// mixed.
simd fn fold_fully(flake: Flake, survey: Survey, edit wedge: [u8], edit flaws: List<Size>) {
  proved require survey.describes(flake) and flaws.is_empty()
  proved require wedge.size >= size(:full, flake.radius) + 8
  spec run = wedge_bits(flake, :full)
  claim never panics
  claim wedge.size == (old wedge).size and bits.begin_with(wedge, run, run.size)
  claim flaws == outvoted(flake, :full)

  proof size_holds_every_bit(:full, flake.radius)
  proof one_bit_each([], grid.orbit_count(flake.radius), flake.radius)
  for position, orbits in survey.blocks {
    // The earlier blocks' winners and flaws are in place.
    invariant bits.begin_with(wedge, run, position * block_size)
      and flaws == flaws_before(flake, :full, position * block_size)

    first = position * block_size
    winners = fold_block(flake, orbits, first, edit flaws)
    bits.store(edit wedge, first / 8, winners, proof_only(run))
  }

  proof flaws_end(flake, :full, flake.patterns.size)
}

// Lists a block's flaws under six mirrors, and returns its winners.
inline fn fold_block(
  flake: Flake,
  orbits: BlockSurvey,
  first: Size,
  edit flaws: List<Size>,
) -> u64 {
  proved require first + block_size <= flake.patterns.size
  proved require orbits.describes(flake, first) and flaws == flaws_before(flake, :full, first)
  spec run = wedge_bits(flake, :full)
  claim never panics
  claim spells(result, run, first, block_size)
  claim flaws == flaws_before(flake, :full, first + block_size)

  verdicts = voting.verdicts(:full)
  block = flake.block(first)
  var winners = orbits.solid, left = orbits.mixed
  proof flaws_skip(flake, :full, orbits, first, 0, left)
  proof bits.none_below_the_lowest(left)
  prove every k in 0..64 {
    has_bit(winners, k) == (is_set(run, first + k) and not has_bit(left, k))
  } by {
    one_winner_each(flake, first + k)
  }

  while left != 0 {
    invariant is_rest_of(left, orbits.mixed)
    invariant flaws == flaws_before(flake, :full, first + left.trailing_zeros())
    invariant every k in 0..64 {
      has_bit(winners, k) == (is_set(run, first + k) and not has_bit(left, k))
    }

    k = take_lowest(edit left)
    verdict = verdicts[slot(first + k, block[k], flake)]
    prove verdict == verdict_on(flake, :full, first + k)
    proof one_winner_each(flake, first + k)
    winners |= u64(verdict.winners) <<% k
    proof dissenters_are_spelt(flake, :full, first + k)
    bits.list_ones(
      edit flaws,
      first_cell(first + k, flake.radius),
      verdict.dissenters,
      proof_only(dissent(flake, :full)),
      proof_only(kind_of(first + k, flake.radius).cell_count),
    )
    proof flaws_skip(flake, :full, orbits, first, k + 1, left)
  }

  winners
}

inline fn first_cell(orbit: Size, radius: Radius) -> Size {
  Place { orbit, member: 0 }.number(radius)
}
