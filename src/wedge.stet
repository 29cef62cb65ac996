// Folds a flake into one majority-voted wedge and its flaws, and unfolds it again.
import masks
import cursor/low_bits
import ./bits { is_rest_of, is_set, ones, spells, take_lowest }
import ./flake { Flake, block_size, pattern_count, solid_pattern }
import ./grid { OrbitKind, OrbitSize, Place, Radius, kind_of }
import ./symmetry { Symmetry }
import ./voting { Verdict }

part proofs/wedge

pub data Folded {
  symmetry: Symmetry,
  wedge: List<u8>,    // each orbit's winners in turn, lowest bit first, padded with zeros
  flaws: List<Size>,  // the numbers of the cells that disagree with the wedge, in rising order
}

// How many bytes a wedge takes.
pub inline fn size(symmetry: Symmetry, radius: Radius) -> Size {
  OrbitKind.all
    .sum(kind => kind.orbit_count(radius) * voting.team_count(symmetry, kind))
    .ceil_div(8)
}

// Where an orbit's winners start in a wedge.
spec fn first_bit(symmetry: Symmetry, orbit: Int, radius: Radius) -> Int {
  claim 0 <= result <= 12 * max(orbit, 0)

  if orbit <= 0 { return 0 }
  first_bit(symmetry, orbit - 1, radius) + voting.team_count(symmetry, kind_of(orbit - 1, radius))
}

spec fn winners_in(wedge: [u8], symmetry: Symmetry, orbit: Int, radius: Radius) -> Int {
  team_count = voting.team_count(symmetry, kind_of(orbit, radius))
  low_bits.number_at(wedge, first_bit(symmetry, orbit, radius), team_count)
}

// The pattern that a wedge gives to an orbit, before any flaws.
spec fn pattern_from(wedge: [u8], symmetry: Symmetry, orbit: Int, radius: Radius) -> u16 {
  opaque

  claim result <= solid_pattern(orbit, radius) by {
    voting.unfolded_fits(
      symmetry,
      kind_of(orbit, radius),
      winners_in(wedge, symmetry, orbit, radius),
    )
  }

  if orbit >= grid.orbit_count(radius) { return 0 }
  voting.unfolded(symmetry, kind_of(orbit, radius), winners_in(wedge, symmetry, orbit, radius))
}

spec fn verdict_on(flake: Flake, symmetry: Symmetry, orbit: Int) -> Verdict {
  voting.verdict(symmetry, kind_of(orbit, flake.radius), flake.patterns.get(orbit) else 0)
}

// The winners of the first few orbits' votes, one after another.
spec fn elected(flake: Flake, symmetry: Symmetry, orbits: Int) -> List<Bool> {
  claim result.size == first_bit(symmetry, orbits, flake.radius)

  if orbits <= 0 { return [] }
  team_count = voting.team_count(symmetry, kind_of(orbits - 1, flake.radius))
  winners = verdict_on(flake, symmetry, orbits - 1).winners
  elected(flake, symmetry, orbits - 1)
    + range_list(0, team_count).map(team => has_bit(winners, team))
}

spec fn wedge_bits(flake: Flake, symmetry: Symmetry) -> List<Bool> {
  opaque
  elected(flake, symmetry, grid.orbit_count(flake.radius))
}

// Whether these bytes are the wedge that the flake's cells vote for.
pub spec fn is_voted(wedge: [u8], flake: Flake, symmetry: Symmetry) -> Bool {
  spec run = wedge_bits(flake, symmetry)
  wedge.size == size(symmetry, flake.radius) and bits.begin_with(wedge, run, run.size)
}

// For each cell, whether it lost its team's vote.
spec fn dissent(flake: Flake, symmetry: Symmetry) -> List<Bool> {
  opaque

  claim result.size == grid.cell_count(flake.radius)

  range_list(0, grid.cell_count(flake.radius)).map(cell => {
    place = Place.of(cell, flake.radius)
    has_bit(verdict_on(flake, symmetry, place.orbit).dissenters, place.member)
  })
}

// The numbers of the cells that lose their votes, in rising order.
pub spec fn outvoted(flake: Flake, symmetry: Symmetry) -> List<Int> {
  ones(dissent(flake, symmetry), grid.cell_count(flake.radius))
}

pub spec fn Folded.is_fold_of(self, flake: Flake) -> Bool {
  is_voted(@wedge, flake, @symmetry) and @flaws == outvoted(flake, @symmetry)
}

// Which of a flake's orbits are all ice, and which have both ice and air. Only those can have
// flaws, and most flakes have few of them.
pub type Survey { blocks: List<BlockSurvey>, pub readonly mixed_count: Size }

data BlockSurvey { solid: u64, mixed: u64 }

pub spec fn Survey.describes(self, flake: Flake) -> Bool {
  @blocks.size * block_size == flake.patterns.size
    and every position, block in @blocks { block.describes(flake, position * block_size) }
}

spec fn BlockSurvey.describes(self, flake: Flake, first: Int) -> Bool {
  every k in 0..block_size {
    pattern = flake.patterns.get(first + k) else 0
    is_solid = pattern == solid_pattern(first + k, flake.radius)
    has_bit(@solid, k) == (pattern != 0 and is_solid)
      and has_bit(@mixed, k) == (pattern != 0 and not is_solid)
  }
}

pub fn Survey.of(flake: Flake) -> Survey {
  claim result.describes(flake)

  var survey = Survey.empty()
  survey.refill(flake)
  survey
}

pub fn Survey.empty() -> Survey { Survey { blocks: [], mixed_count: 0 } }

// Does what `Survey.of` does, but reuses the list.
pub simd fn Survey.refill(edit self, flake: Flake) {
  claim @describes(flake)

  @blocks.clear()
  var mixed_count = 0
  for position in 0..flake.patterns.size / block_size {
    invariant @blocks.size == position
    invariant every i, block in @blocks { block.describes(flake, i * block_size) }

    orbits = BlockSurvey.of(flake, position * block_size)
    @blocks.push(orbits)
    mixed_count += orbits.mixed.count_ones()
  }

  @mixed_count = mixed_count
}

inline fn BlockSurvey.of(flake: Flake, first: Size) -> BlockSurvey {
  claim result.describes(flake, first)

  var row = [u16(0); block_size]
  block = flake.block(first)
  for k in 0..block_size { row[k] = block[k] }

  centre = if first == 0 { u64(block[0]) } else { 0 }
  solid = (masks.bitmask_x64(k => row[k] == 0x3f) & mirror_orbits(first, flake.radius))
    | masks.bitmask_x64(k => row[k] == 0xfff)
    | centre
  BlockSurvey { solid, mixed: masks.bitmask_x64(k => row[k] != 0) & ~solid }
}

// How many flaws `fold` would list under each symmetry, by its position in the table.
pub simd fn count_flaws(flake: Flake, survey: Survey) -> [Int; 16] {
  proved require survey.describes(flake)
  claim every i in 0..16 { result[i] == outvoted(flake, Symmetry.all[i]).size }

  var totals = [0; 16]

  // An orbit has at most six flaws, so the counts for this many blocks fit in 16 bits.
  slab_size = 128
  var slab = 0
  while slab < survey.blocks.size {
    invariant 0 <= slab <= survey.blocks.size
    invariant every i in 0..16 {
      totals[i] == flaws_before(flake, Symmetry.all[i], slab * block_size).size
    }

    end = min(slab + slab_size, survey.blocks.size)
    var counts = [u16(0); 16]
    for position in slab..end {
      invariant are_counts(counts, flake, slab * block_size, position * block_size)

      count_in_block(
        edit counts,
        flake,
        survey.blocks[position],
        position * block_size,
        slab * block_size,
      )
    }

    for i in 0..16 { totals[i] += counts[i] }
    slab = end
  }

  prove every i in 0..16 { totals[i] == outvoted(flake, Symmetry.all[i]).size } by {
    flaws_end(flake, Symmetry.all[i], slab * block_size)
  }

  totals
}

// Adds a block's flaws to the counts of those since the orbit `start`.
inline fn count_in_block(
  edit counts: [u16; 16],
  flake: Flake,
  orbits: BlockSurvey,
  first: Size,
  start: Size,
) {
  proved require orbits.describes(flake, first) and start <= first <= start + 127 * block_size
  proved require are_counts(counts, flake, start, first)
  claim are_counts(counts, flake, start, first + block_size)

  block = flake.block(first)
  var left = orbits.mixed
  proof counts_skip(counts, flake, orbits, start, first, 0, left)
  while left != 0 {
    invariant is_rest_of(left, orbits.mixed)
    invariant are_counts(counts, flake, start, first + left.trailing_zeros())

    k = take_lowest(edit left)
    spec before = counts
    more = voting.flaw_counts(slot(first + k, block[k], flake))
    for i in 0..16 { counts[i] +%= u16(more[i]) }
    prove every i in 0..16 {
      more[i] == verdict_on(flake, Symmetry.all[i], first + k).dissenters.count_ones()
    }

    proof counts_grow(before, counts, more, flake, start, first + k)
    proof counts_skip(counts, flake, orbits, start, first, k + 1, left)
  }
}

// A mask of the orbits in a block that lie on mirror lines.
inline fn mirror_orbits(first: Size, radius: Radius) -> u64 {
  claim every k in 0..64 {
    has_bit(result, k) == (first + k < OrbitKind.sector.first_orbit(radius))
  }

  count = OrbitKind.sector.first_orbit(radius) - first
  if count >= 64 { u64.max_value() } else if count <= 0 { 0 } else { (u64(1) << count) - 1 }
}

// Where the voting tables have this pattern of this orbit, which can't be the centre.
inline fn slot(orbit: Size, pattern: u16, flake: Flake) -> Size {
  claim if orbit > 0 {
    result == voting.first_slot(kind_of(orbit, flake.radius)) + pattern
  }

  radius = flake.radius
  mirror_start = if orbit > radius { voting.first_slot(:seam) } else { voting.first_slot(:spine) }
  Int(pattern) + Int(orbit < OrbitKind.sector.first_orbit(radius)) * mirror_start
}

pub fn Folded.empty() -> Folded { Folded { symmetry: :full, wedge: [], flaws: [] } }

pub fn fold(flake: Flake, symmetry: Symmetry) -> Folded {
  claim result.symmetry == symmetry and result.is_fold_of(flake)

  var folded = Folded.empty()
  folded.refill(flake, Survey.of(flake), symmetry)
  folded
}

// Does what `fold` does, but reuses the lists.
pub inline fn Folded.refill(edit self, flake: Flake, survey: Survey, symmetry: Symmetry) {
  proved require survey.describes(flake)
  claim @symmetry == symmetry and @is_fold_of(flake)

  @symmetry = symmetry
  @flaws.clear()

  // Whole words are stored, so there has to be room past the end.
  wedge_size = size(symmetry, flake.radius)
  @wedge.grow_to(wedge_size + 8, 0)
  if symmetry == :full {
    fold_fully(flake, survey, edit @wedge, edit @flaws)
  } else {
    fold_by_teams(flake, symmetry, edit @wedge, edit @flaws)
  }

  proof spare_bytes_can_go(@wedge, flake, symmetry)
  @wedge.truncate(wedge_size)
}

// With six mirrors, each orbit is one team. So its bit of the wedge needs no vote unless it's
// mixed.
simd fn fold_fully(flake: Flake, survey: Survey, edit wedge: [u8], edit flaws: List<Size>) {
  proved require survey.describes(flake) and flaws.is_empty()
  spec run = wedge_bits(flake, :full)
  claim wedge.size == (old wedge).size and bits.begin_with(wedge, run, run.size)
  claim flaws == outvoted(flake, :full)

  for position, orbits in survey.blocks {
    invariant bits.begin_with(wedge, run, position * block_size)
    invariant flaws == flaws_before(flake, :full, position * block_size)

    first = position * block_size
    winners = fold_block(flake, orbits, first, edit flaws)
    bits.store(edit wedge, first / 8, winners, proof_only(run))
  }

  proof flaws_end(flake, :full, flake.patterns.size)
  proof one_winner_each(flake, 0)
}

// Lists a block's flaws under six mirrors, and returns its winners.
inline fn fold_block(
  flake: Flake,
  orbits: BlockSurvey,
  first: Size,
  edit flaws: List<Size>,
) -> u64 {
  proved require orbits.describes(flake, first) and flaws == flaws_before(flake, :full, first)
  spec run = wedge_bits(flake, :full)
  claim spells(result, run, first, block_size)
  claim flaws == flaws_before(flake, :full, first + block_size)

  verdicts = voting.verdicts(:full)
  block = flake.block(first)
  var winners = orbits.solid, left = orbits.mixed
  proof flaws_skip(flake, :full, orbits, first, 0, left)
  proof bits.none_below_the_lowest(left)
  prove every k in 0..64 {
    has_bit(winners, k) == (is_set(run, first + k) and not has_bit(left, k))
  } by {
    one_winner_each(flake, first + k)
  }

  while left != 0 {
    invariant is_rest_of(left, orbits.mixed)
    invariant flaws == flaws_before(flake, :full, first + left.trailing_zeros())
    invariant every k in 0..64 {
      has_bit(winners, k) == (is_set(run, first + k) and not has_bit(left, k))
    }

    proof bits.none_below_the_lowest(left)
    k = take_lowest(edit left)
    verdict = verdicts[slot(first + k, block[k], flake)]
    prove verdict == verdict_on(flake, :full, first + k)
    proof one_winner_each(flake, first + k)
    proof set_bit_if(winners, k, verdict.winners == 1)
    winners |= u64(verdict.winners) <<% k
    proof dissenters_are_spelt(flake, :full, first + k)
    bits.list_ones(
      edit flaws,
      first_cell(first + k, flake.radius),
      verdict.dissenters,
      proof_only(dissent(flake, :full)),
      proof_only(kind_of(first + k, flake.radius).cell_count),
    )
    proof flaws_skip(flake, :full, orbits, first, k + 1, left)
  }

  winners
}

inline fn first_cell(orbit: Size, radius: Radius) -> Size {
  Place { orbit, member: 0 }.number(radius)
}

simd fn fold_by_teams(flake: Flake, symmetry: Symmetry, edit wedge: [u8], edit flaws: List<Size>) {
  proved require flaws.is_empty()
  spec run = wedge_bits(flake, symmetry)
  claim wedge.size == (old wedge).size and bits.begin_with(wedge, run, run.size)
  claim flaws == outvoted(flake, symmetry)

  var writer = bits.Writer()
  for done, kind in OrbitKind.all {
    spec start = orbits_before(done, flake.radius)

    invariant writer.has_written(wedge, run, first_bit(symmetry, start, flake.radius))
    invariant flaws == flaws_before(flake, symmetry, start)

    proof kinds_follow_each_other(done, flake.radius)
    Ballots.of(flake, symmetry, kind).fold(edit writer, edit wedge, edit flaws)
  }

  proof flaws_end(flake, symmetry, grid.orbit_count(flake.radius))
  proof unfold wedge_bits(flake, symmetry)
}

// A flake's orbits of one kind, with all that it takes to look up their votes.
type Ballots {
  patterns: [u16],
  verdicts: [Verdict],
  team_count: OrbitSize,
  cell_count: OrbitSize,
  first_cell: Size,
  first_bit: ProofOnly<Int>,
  won: ProofOnly<List<Bool>>,
  lost: ProofOnly<List<Bool>>,
}
  claim every i, pattern in @patterns {
    pattern < @verdicts.size
      and spells(@verdicts[pattern].winners, @won, @first_bit + i * @team_count, @team_count)
      and spells(@verdicts[pattern].dissenters, @lost, @first_cell + i * @cell_count, @cell_count)
  }

inline fn Ballots.of(flake: Flake, symmetry: Symmetry, kind: OrbitKind) -> Ballots {
  spec first = kind.first_orbit(flake.radius)
  claim result.patterns.size == kind.orbit_count(flake.radius)
  claim result.won == wedge_bits(flake, symmetry) and result.lost == dissent(flake, symmetry)
  claim result.first_bit == first_bit(symmetry, first, flake.radius)
  claim result.end_bit() == first_bit(symmetry, first + result.patterns.size, flake.radius)
  claim result.first_cell == first_cell(first, flake.radius)
  claim result.end_cell() == first_cell(first + result.patterns.size, flake.radius)

  patterns = flake.orbits(kind)
  verdicts = voting.verdicts(symmetry)[voting.first_slot(kind)..]
  team_count = voting.team_count(symmetry, kind)
  proof grid.sectors_come_last(flake.radius)
  proof bits_of_one_kind(symmetry, kind, patterns.size, flake.radius)
  prove every i, pattern in patterns {
    pattern < verdicts.size
      and spells(
        verdicts[pattern].winners,
        wedge_bits(flake, symmetry),
        first_bit(symmetry, first, flake.radius) + i * team_count,
        team_count,
      )
      and spells(
        verdicts[pattern].dissenters,
        dissent(flake, symmetry),
        kind.first_cell(flake.radius) + i * kind.cell_count,
        kind.cell_count,
      )
  } by {
    bits_of_one_kind(symmetry, kind, i, flake.radius)
    prove pattern <= solid_pattern(first + i, flake.radius)
    prove verdicts[pattern] == verdict_on(flake, symmetry, first + i)
    prove first_cell(first + i, flake.radius)
        == kind.first_cell(flake.radius) + i * kind.cell_count by {
      cases kind
    }

    winners_are_spelt(flake, symmetry, first + i)
    dissenters_are_spelt(flake, symmetry, first + i)
  }

  Ballots {
    patterns,
    verdicts,
    team_count,
    cell_count: kind.cell_count,
    first_cell: kind.first_cell(flake.radius),
    first_bit: proof_only(first_bit(symmetry, first, flake.radius)),
    won: proof_only(wedge_bits(flake, symmetry)),
    lost: proof_only(dissent(flake, symmetry)),
  }
}

spec fn Ballots.end_bit(self) -> Int { @first_bit + @patterns.size * @team_count }

spec fn Ballots.end_cell(self) -> Int { @first_cell + @patterns.size * @cell_count }

inline fn Ballots.fold(self, edit writer: bits.Writer, edit wedge: [u8], edit flaws: List<Size>) {
  proved require writer.has_written(wedge, @won, @first_bit) and flaws == ones(@lost, @first_cell)
  claim writer.has_written(wedge, @won, @end_bit()) and flaws == ones(@lost, @end_cell())

  fours = @patterns.size / 4
  var done = 0
  while done < fours {
    invariant 0 <= done <= fours
    invariant writer.has_written(wedge, @won, @first_bit + 4 * done * @team_count)
    invariant flaws == ones(@lost, @cell_of_four(done))

    // The orbits go four at a time. Those with flaws are marked, and listed after 64 such steps, to
    // keep a branch that's hard to predict out of the inner loop.
    count = min(fours - done, 64)
    flawed = @put_winners(done, count, edit writer, edit wedge)
    @list_flaws(done, count, flawed, edit flaws)
    done += count
  }

  for orbit in 4 * fours..@patterns.size {
    invariant writer.has_written(wedge, @won, @first_bit + orbit * @team_count)
    invariant flaws == ones(@lost, @first_cell + orbit * @cell_count)

    verdict = @verdicts[@patterns[orbit]]
    writer.put(edit wedge, verdict.winners, @team_count, @won)
    bits.list_ones(
      edit flaws,
      @first_cell + orbit * @cell_count,
      verdict.dissenters,
      @lost,
      proof_only(@cell_count),
    )
  }
}

inline fn Ballots.cell_of_four(self, four: Size) -> Size { @first_cell + 4 * four * @cell_count }

// Whether the mask has a bit for each of some fours of orbits that has a flaw, and for no others.
spec fn Ballots.marks(self, flawed: u64, first: Int, count: Int) -> Bool {
  every step in 0..64 {
    has_bit(flawed, step) == (step < count and @is_flawed(first + step))
  }
}

spec fn Ballots.is_flawed(self, four: Int) -> Bool {
  opaque
  any i in 0..4 {
    0 <= 4 * four + i < @patterns.size and @verdicts[@patterns[4 * four + i]].dissenters != 0
  }
}

// Writes the winners of some fours of orbits, and returns a mask of the fours that have flaws.
inline fn Ballots.put_winners(
  self,
  first: Size,
  count: Size,
  edit writer: bits.Writer,
  edit wedge: [u8],
) -> u64 {
  proved require count <= 64
    and writer.has_written(wedge, @won, @first_bit + 4 * first * @team_count)
  claim writer.has_written(wedge, @won, @first_bit + 4 * (first + count) * @team_count)
  claim @marks(result, first, count)

  var flawed = u64(0)
  for step in 0..count {
    invariant writer.has_written(wedge, @won, @first_bit + 4 * (first + step) * @team_count)
    invariant @marks(flawed, first, step)

    (winners, is_flawed) = @winners_of_four(first + step)
    proof set_bit_if(flawed, step, is_flawed)
    flawed |= u64(is_flawed) <<% step
    writer.put(edit wedge, winners, 4 * @team_count, @won)
  }

  flawed
}

inline fn Ballots.winners_of_four(self, position: Size) -> (u64, Bool) {
  spec start = @first_bit + 4 * position * @team_count
  claim spells(result.0, @won, start, 4 * @team_count) and result.1 == @is_flawed(position)

  four = @patterns.chunk(position, 4)
  var winners = u64(0), dissenters = u16(0)
  for i in reverse 0..4 {
    invariant spells(winners, @won, start + i * @team_count, (4 - i) * @team_count)
    invariant (dissenters != 0)
      == any j in i..4 { @verdicts[@patterns[4 * position + j]].dissenters != 0 }

    verdict = @verdicts[four[i]]
    prove four[i] == @patterns[4 * position + i]
    proof bits.runs_join(
      verdict.winners,
      @team_count,
      winners,
      (3 - i) * @team_count,
      @won,
      start + i * @team_count,
    )
    winners = u64(verdict.winners) | (winners <<% @team_count)
    dissenters |= verdict.dissenters
  }

  proof unfold @is_flawed(position)
  (winners, dissenters != 0)
}

inline fn Ballots.list_flaws(self, first: Size, count: Size, flawed: u64, edit flaws: List<Size>) {
  proved require count <= 64
    and 4 * (first + count) <= @patterns.size
    and @marks(flawed, first, count)
  proved require flaws == ones(@lost, @first_cell + 4 * first * @cell_count)
  claim flaws == ones(@lost, @first_cell + 4 * (first + count) * @cell_count)

  var left = flawed
  proof bits.none_below_the_lowest(left)
  proof fours_skip(self, first, first + min(left.trailing_zeros(), count))
  while left != 0 {
    invariant is_rest_of(left, flawed)
    invariant flaws
      == ones(@lost, @first_cell + 4 * (first + min(left.trailing_zeros(), count)) * @cell_count)

    step = take_lowest(edit left)
    dissenters = @dissenters_of_four(first + step)
    bits.list_ones(
      edit flaws,
      @cell_of_four(first + step),
      dissenters,
      @lost,
      proof_only(4 * @cell_count),
    )
    proof bits.none_below_the_lowest(left)
    prove every four in first + step + 1..first + min(left.trailing_zeros(), count) {
      not @is_flawed(four)
    } by {
      prove not has_bit(left, four - first)
      prove not has_bit(flawed, four - first)
    }

    proof fours_skip(self, first + step + 1, first + min(left.trailing_zeros(), count))
  }
}

inline fn Ballots.dissenters_of_four(self, position: Size) -> u64 {
  spec start = @first_cell + 4 * position * @cell_count
  claim spells(result, @lost, start, 4 * @cell_count)

  four = @patterns.chunk(position, 4)
  var dissenters = u64(0)
  for i in reverse 0..4 {
    invariant spells(dissenters, @lost, start + i * @cell_count, (4 - i) * @cell_count)

    verdict = @verdicts[four[i]]
    prove four[i] == @patterns[4 * position + i]
    proof bits.runs_join(
      verdict.dissenters,
      @cell_count,
      dissenters,
      (3 - i) * @cell_count,
      @lost,
      start + i * @cell_count,
    )
    dissenters = u64(verdict.dissenters) | (dissenters <<% @cell_count)
  }

  dissenters
}

pub inline fn unfold(symmetry: Symmetry, wedge: [u8], flaws: [Size], radius: Radius) -> Flake {
  proved require wedge.size == size(symmetry, radius)

  var flake = spread(symmetry, wedge, radius)
  for flaw in flaws { flake.flip(flaw) }
  flake
}

// The flawless flake that's made of copies of the wedge.
inline fn spread(symmetry: Symmetry, wedge: [u8], radius: Radius) -> Flake {
  proved require wedge.size == size(symmetry, radius)
  claim result.radius == radius
  claim every orbit, pattern in result.patterns {
    pattern == pattern_from(wedge, symmetry, orbit, radius)
  }

  var flake = Flake.empty(radius)
  if symmetry == :full {
    spread_fully(edit flake.raw_patterns(), wedge, radius)
  } else {
    spread_by_teams(edit flake.raw_patterns(), symmetry, wedge, radius)
  }

  flake
}

simd fn spread_fully(edit patterns: [u16], wedge: [u8], radius: Radius) {
  proved require patterns.size == pattern_count(radius) and wedge.size == size(:full, radius)
  claim every orbit, pattern in patterns { pattern == pattern_from(wedge, :full, orbit, radius) }

  for position in 0..patterns.size / 32 {
    invariant every orbit in 0..32 * position {
      patterns[orbit] == rough_pattern(wedge, orbit, radius)
    }

    first = 32 * position
    row = spread_row(wedge, first, radius)
    edit part = patterns[first..first + 32]
    for k in 0..32 { part[k] = row[k] }
  }

  patterns[0] &= 1

  // The wedge's last byte may have spare bits, which the format ignores.
  orbit_count = grid.orbit_count(radius)
  for edit spare in patterns[orbit_count..orbit_count.round_up(8)] { spare = 0 }

  prove every orbit, pattern in patterns {
    pattern == pattern_from(wedge, :full, orbit, radius)
  } by {
    rough_pattern_is_close(wedge, orbit, radius)
  }
}

inline fn spread_row(wedge: [u8], first: Size, radius: Radius) -> [u16; 32] {
  claim every k in 0..32 { result[k] == rough_pattern(wedge, first + k, radius) }

  word = low_bits.peek_at(wedge, first)
  mirrors = mirror_orbits(first, radius)
  (winners, on_mirrors) = (u32.wrap(word), u32.wrap(mirrors))
  var row = [u16(0); 32]
  for k in 0..32 {
    invariant every j in 0..k { row[j] == rough_pattern(wedge, first + j, radius) }

    prove ((winners >> k) & 1 == 1) == has_bit(word, k) by bits
    prove ((on_mirrors >> k) & 1 == 1) == has_bit(mirrors, k) by bits
    solid: u16 = if (on_mirrors >> k) & 1 == 1 { 0x3f } else { 0xfff }
    row[k] = if (winners >> k) & 1 == 1 { solid } else { 0 }
  }

  row
}

simd fn spread_by_teams(edit patterns: [u16], symmetry: Symmetry, wedge: [u8], radius: Radius) {
  proved require patterns.size == pattern_count(radius)
    and every pattern in patterns { pattern == 0 }
  claim every orbit, pattern in patterns { pattern == pattern_from(wedge, symmetry, orbit, radius) }

  proof grid.sectors_come_last(radius)
  var position = 0
  for done, kind in OrbitKind.all {
    invariant position == first_bit(symmetry, orbits_before(done, radius), radius)
    invariant every orbit, pattern in patterns {
      pattern
        == if orbit < orbits_before(done, radius) {
          pattern_from(wedge, symmetry, orbit, radius)
        } else {
          0
        }
    }

    first = kind.first_orbit(radius)
    count = kind.orbit_count(radius)
    team_count = voting.team_count(symmetry, kind)
    proof kinds_follow_each_other(done, radius)
    spread_orbits(
      edit patterns[first..first + count],
      voting.pattern_by_winners(symmetry, kind),
      wedge,
      position,
      team_count,
    )
    prove every orbit in first..first + count {
      patterns[orbit] == pattern_from(wedge, symmetry, orbit, radius)
    } by {
      bits_of_one_kind(symmetry, kind, orbit - first, radius)
      unfold pattern_from(wedge, symmetry, orbit, radius)
    }

    proof bits_of_one_kind(symmetry, kind, count, radius)
    position += count * team_count
  }
}

// Looks up the patterns of some orbits of one kind, whose winners start at the bit `start`.
inline fn spread_orbits(
  edit orbits: [u16],
  patterns: [u16],
  wedge: [u8],
  start: Int,
  team_count: OrbitSize,
) {
  proved require patterns.size == 1 << team_count and start >= 0
  claim every k, pattern in orbits {
    pattern == patterns[low_bits.number_at(wedge, start + k * team_count, team_count)]
  }

  mask = (u64(1) << team_count) - 1
  var k = 0
  while k + 4 <= orbits.size {
    invariant 0 <= k <= orbits.size
    invariant every j in 0..k {
      orbits[j] == patterns[low_bits.number_at(wedge, start + j * team_count, team_count)]
    }

    var winners = low_bits.peek_at(wedge, start + k * team_count)
    for i in 0..4 {
      invariant low_bits.word_matches(winners, wedge, start + (k + i) * team_count, 0, 48 - 12 * i)
      invariant every j in 0..k + i {
        orbits[j] == patterns[low_bits.number_at(wedge, start + j * team_count, team_count)]
      }

      proof low_bits.field_is_number(winners, wedge, start + (k + i) * team_count, 0, team_count)
      proof low_bits.right_shift_matches(
        winners,
        wedge,
        start + (k + i) * team_count,
        48 - 12 * i,
        team_count,
      )
      orbits[k + i] = patterns[Int(winners & mask)]
      winners >>= team_count
    }

    k += 4
  }

  for last in k..orbits.size {
    invariant every j in 0..last {
      orbits[j] == patterns[low_bits.number_at(wedge, start + j * team_count, team_count)]
    }

    winners = low_bits.peek_at(wedge, start + last * team_count)
    proof low_bits.field_is_number(winners, wedge, start + last * team_count, 0, team_count)
    orbits[last] = patterns[Int(winners & mask)]
  }
}
