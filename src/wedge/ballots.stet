// Folds a flake by any symmetry, by looking up each orbit's votes.
part of wedge

simd fn fold_by_teams(flake: Flake, symmetry: Symmetry, edit wedge: [u8], edit flaws: List<Size>) {
  proved require flaws.is_empty() and wedge.size >= size(symmetry, flake.radius) + 8
  spec run = wedge_bits(flake, symmetry)
  claim never panics
  claim wedge.size == (old wedge).size and bits.begin_with(wedge, run, run.size)
  claim flaws == outvoted(flake, symmetry)

  proof size_holds_every_bit(symmetry, flake.radius)
  var writer = bits.Writer()
  for done, kind in OrbitKind.all {
    spec start = orbits_before(done, flake.radius)

    invariant writer.has_written(wedge, run, first_bit(symmetry, start, flake.radius))
    invariant flaws == flaws_before(flake, symmetry, start)

    proof kinds_follow_each_other(done, flake.radius)
    proof elected_grows(
      flake,
      symmetry,
      orbits_before(done + 1, flake.radius),
      grid.orbit_count(flake.radius),
    )
    Ballots.of(flake, symmetry, kind).fold(edit writer, edit wedge, edit flaws)
  }

  proof flaws_end(flake, symmetry, grid.orbit_count(flake.radius))
}

// A flake's orbits of one kind, with all that it takes to look up their votes.
type Ballots {
  patterns: [u16],
  verdicts: [Verdict],
  team_count: OrbitSize,
  cell_count: OrbitSize,
  first_cell: Size,
  first_bit: ProofOnly<Int>,
  won: ProofOnly<List<Bool>>,
  lost: ProofOnly<List<Bool>>,
}
  claim @first_cell + @patterns.size * @cell_count <= grid.cell_count(65_535)
  claim every i, pattern in @patterns {
    pattern < @verdicts.size
      and spells(@verdicts[pattern].winners, @won, @first_bit + i * @team_count, @team_count)
      and spells(@verdicts[pattern].dissenters, @lost, @first_cell + i * @cell_count, @cell_count)
  }

inline fn Ballots.of(flake: Flake, symmetry: Symmetry, kind: OrbitKind) -> Ballots {
  spec first = kind.first_orbit(flake.radius)
  claim result.patterns.size == kind.orbit_count(flake.radius)
  claim result.won == wedge_bits(flake, symmetry) and result.lost == dissent(flake, symmetry)
  claim result.first_bit == first_bit(symmetry, first, flake.radius)
  claim result.end_bit() == first_bit(symmetry, first + result.patterns.size, flake.radius)
  claim result.first_cell == first_cell(first, flake.radius)
  claim result.end_cell() == first_cell(first + result.patterns.size, flake.radius)

  patterns = flake.orbits(kind)
  verdicts = voting.verdicts(symmetry)[voting.first_slot(kind)..]
  team_count = voting.team_count(symmetry, kind)
  proof grid.sectors_come_last(flake.radius)
  proof bits_of_one_kind(symmetry, kind, patterns.size, flake.radius)
  prove every i, pattern in patterns {
    pattern < verdicts.size
      and spells(
        verdicts[pattern].winners,
        wedge_bits(flake, symmetry),
        first_bit(symmetry, first, flake.radius) + i * team_count,
        team_count,
      )
      and spells(
        verdicts[pattern].dissenters,
        dissent(flake, symmetry),
        kind.first_cell(flake.radius) + i * kind.cell_count,
        kind.cell_count,
      )
  } by {
    bits_of_one_kind(symmetry, kind, i, flake.radius)

    winners_are_spelt(flake, symmetry, first + i)
    dissenters_are_spelt(flake, symmetry, first + i)
  }

  Ballots {
    patterns,
    verdicts,
    team_count,
    cell_count: kind.cell_count,
    first_cell: kind.first_cell(flake.radius),
    first_bit: proof_only(first_bit(symmetry, first, flake.radius)),
    won: proof_only(wedge_bits(flake, symmetry)),
    lost: proof_only(dissent(flake, symmetry)),
  }
}

spec fn Ballots.end_bit(self) -> Int { @first_bit + @patterns.size * @team_count }

spec fn Ballots.end_cell(self) -> Int { @first_cell + @patterns.size * @cell_count }

inline fn Ballots.fold(self, edit writer: bits.Writer, edit wedge: [u8], edit flaws: List<Size>) {
  proved require writer.has_written(wedge, @won, @first_bit) and flaws == ones(@lost, @first_cell)
  proved require @end_bit() <= 8 * (wedge.size - 8)
  claim never panics
  claim writer.has_written(wedge, @won, @end_bit()) and flaws == ones(@lost, @end_cell())

  fours = @patterns.size / 4
  var done = 0
  while done < fours {
    invariant 0 <= done <= fours
    invariant writer.has_written(wedge, @won, @first_bit + 4 * done * @team_count)
    invariant flaws == ones(@lost, @cell_of_four(done))

    // The orbits go four at a time. Those with flaws are marked, and listed after 64 such steps, to
    // keep a branch that's hard to predict out of the inner loop.
    count = min(fours - done, 64)
    flawed = @put_winners(done, count, edit writer, edit wedge)
    @list_flaws(done, count, flawed, edit flaws)
    done += count
  }

  for orbit in 4 * fours..@patterns.size {
    invariant writer.has_written(wedge, @won, @first_bit + orbit * @team_count)
    invariant flaws == ones(@lost, @first_cell + orbit * @cell_count)

    verdict = @verdicts[@patterns[orbit]]
    writer.put(edit wedge, verdict.winners, @team_count, @won)
    bits.list_ones(
      edit flaws,
      @first_cell + orbit * @cell_count,
      verdict.dissenters,
      @lost,
      proof_only(@cell_count),
    )
  }
}

inline fn Ballots.cell_of_four(self, four: Size) -> Size { @first_cell + 4 * four * @cell_count }

// Whether the mask has a bit for each of some fours of orbits that has a flaw, and for no others.
spec fn Ballots.marks(self, flawed: u64, first: Int, count: Int) -> Bool {
  every step in 0..64 {
    has_bit(flawed, step) == (step < count and @is_flawed(first + step))
  }
}

spec fn Ballots.is_flawed(self, four: Int) -> Bool {
  opaque
  any i in 0..4 {
    0 <= 4 * four + i < @patterns.size and @verdicts[@patterns[4 * four + i]].dissenters != 0
  }
}

// Writes the winners of some fours of orbits, and returns a mask of the fours that have flaws.
inline fn Ballots.put_winners(
  self,
  first: Size,
  count: Size,
  edit writer: bits.Writer,
  edit wedge: [u8],
) -> u64 {
  proved require count <= 64
    and writer.has_written(wedge, @won, @first_bit + 4 * first * @team_count)
  proved require 4 * (first + count) <= @patterns.size and @end_bit() <= 8 * (wedge.size - 8)
  claim never panics
  claim writer.has_written(wedge, @won, @first_bit + 4 * (first + count) * @team_count)
  claim @marks(result, first, count)

  var flawed = u64(0)
  for step in 0..count {
    invariant writer.has_written(wedge, @won, @first_bit + 4 * (first + step) * @team_count)
    invariant @marks(flawed, first, step)

    (winners, is_flawed) = @winners_of_four(first + step)
    proof set_bit_if(flawed, step, is_flawed)
    flawed |= u64(is_flawed) <<% step
    writer.put(edit wedge, winners, 4 * @team_count, @won)
  }

  flawed
}

inline fn Ballots.winners_of_four(self, position: Size) -> (u64, Bool) {
  spec start = @first_bit + 4 * position * @team_count
  claim spells(result.0, @won, start, 4 * @team_count) and result.1 == @is_flawed(position)

  four = @patterns.chunk(position, 4)
  var winners = u64(0), dissenters = u16(0)
  for i in reverse 0..4 {
    invariant spells(winners, @won, start + i * @team_count, (4 - i) * @team_count)
    invariant (dissenters != 0)
      == any j in i..4 { @verdicts[@patterns[4 * position + j]].dissenters != 0 }

    verdict = @verdicts[four[i]]
    prove four[i] == @patterns[4 * position + i]
    proof bits.runs_join(
      verdict.winners,
      @team_count,
      winners,
      (3 - i) * @team_count,
      @won,
      start + i * @team_count,
    )
    winners = u64(verdict.winners) | (winners <<% @team_count)
    dissenters |= verdict.dissenters
  }

  proof unfold @is_flawed(position)
  (winners, dissenters != 0)
}

inline fn Ballots.list_flaws(self, first: Size, count: Size, flawed: u64, edit flaws: List<Size>) {
  proved require count <= 64
    and 4 * (first + count) <= @patterns.size
    and @marks(flawed, first, count)
  proved require flaws == ones(@lost, @first_cell + 4 * first * @cell_count)
  claim flaws == ones(@lost, @first_cell + 4 * (first + count) * @cell_count)

  var left = flawed
  proof fours_skip(self, first, first + min(left.trailing_zeros(), count))
  while left != 0 {
    invariant is_rest_of(left, flawed)
    invariant flaws
      == ones(@lost, @first_cell + 4 * (first + min(left.trailing_zeros(), count)) * @cell_count)

    step = take_lowest(edit left)
    dissenters = @dissenters_of_four(first + step)
    bits.list_ones(
      edit flaws,
      @cell_of_four(first + step),
      dissenters,
      @lost,
      proof_only(4 * @cell_count),
    )

    proof fours_skip(self, first + step + 1, first + min(left.trailing_zeros(), count))
  }
}

inline fn Ballots.dissenters_of_four(self, position: Size) -> u64 {
  spec start = @first_cell + 4 * position * @cell_count
  claim spells(result, @lost, start, 4 * @cell_count)

  four = @patterns.chunk(position, 4)
  var dissenters = u64(0)
  for i in reverse 0..4 {
    invariant spells(dissenters, @lost, start + i * @cell_count, (4 - i) * @cell_count)

    verdict = @verdicts[four[i]]
    dissenters = u64(verdict.dissenters) | (dissenters <<% @cell_count)
  }

  dissenters
}
