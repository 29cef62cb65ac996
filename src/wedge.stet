// Folds a flake into one majority-voted wedge and its flaws, and unfolds it again.
import masks
import cursor/low_bits
import ./bits { is_rest_of, is_set, ones, spells, take_lowest }
import ./flake { Flake, block_size, cells_decide, pattern_count, solid_pattern }
import ./flaw_list
import ./grid { OrbitKind, OrbitSize, Place, Radius, kind_of }
import ./symmetry { Symmetry }
import ./voting { Verdict }

part wedge/survey, wedge/six_mirrors, wedge/ballots, wedge/spreading
part proofs/wedge, proofs/unfolding

pub data Folded {
  symmetry: Symmetry,
  wedge: List<u8>,    // each orbit's winners in turn, lowest bit first, padded with zeros
  flaws: List<Size>,  // the numbers of the cells that disagree with the wedge, in rising order
}

// How many bytes a wedge takes.
pub inline fn size(symmetry: Symmetry, radius: Radius) -> Size {
  bit_count = bits_for(:centre, symmetry, radius)
    + bits_for(:spine, symmetry, radius)
    + bits_for(:seam, symmetry, radius)
    + bits_for(:sector, symmetry, radius)
  bit_count.ceil_div(8)
}

inline fn bits_for(kind: OrbitKind, symmetry: Symmetry, radius: Radius) -> Size {
  kind.orbit_count(radius) * voting.team_count(symmetry, kind)
}

// Where an orbit's winners start in a wedge.
spec fn first_bit(symmetry: Symmetry, orbit: Int, radius: Radius) -> Int {
  claim 0 <= result <= 12 * max(orbit, 0)

  if orbit <= 0 { return 0 }
  first_bit(symmetry, orbit - 1, radius) + voting.team_count(symmetry, kind_of(orbit - 1, radius))
}

spec fn winners_in(wedge: [u8], symmetry: Symmetry, orbit: Int, radius: Radius) -> Int {
  team_count = voting.team_count(symmetry, kind_of(orbit, radius))
  low_bits.number_at(wedge, first_bit(symmetry, orbit, radius), team_count)
}

// The pattern that a wedge gives to an orbit, before any flaws.
spec fn pattern_from(wedge: [u8], symmetry: Symmetry, orbit: Int, radius: Radius) -> u16 {
  opaque

  claim result <= solid_pattern(orbit, radius) by {
    voting.unfolded_fits(
      symmetry,
      kind_of(orbit, radius),
      winners_in(wedge, symmetry, orbit, radius),
    )
  }

  if orbit >= grid.orbit_count(radius) { return 0 }
  voting.unfolded(symmetry, kind_of(orbit, radius), winners_in(wedge, symmetry, orbit, radius))
}

spec fn verdict_on(flake: Flake, symmetry: Symmetry, orbit: Int) -> Verdict {
  voting.verdict(symmetry, kind_of(orbit, flake.radius), flake.patterns.get(orbit) else 0)
}

// The winners of the first few orbits' votes, one after another.
spec fn elected(flake: Flake, symmetry: Symmetry, orbits: Int) -> List<Bool> {
  claim result.size == first_bit(symmetry, orbits, flake.radius)

  if orbits <= 0 { return [] }
  team_count = voting.team_count(symmetry, kind_of(orbits - 1, flake.radius))
  winners = verdict_on(flake, symmetry, orbits - 1).winners
  elected(flake, symmetry, orbits - 1)
    + range_list(0, team_count).map(team => has_bit(winners, team))
}

spec fn wedge_bits(flake: Flake, symmetry: Symmetry) -> List<Bool> {
  opaque
  elected(flake, symmetry, grid.orbit_count(flake.radius))
}

// Whether these bytes are the wedge that the flake's cells vote for.
pub spec fn is_voted(wedge: [u8], flake: Flake, symmetry: Symmetry) -> Bool {
  spec run = wedge_bits(flake, symmetry)
  wedge.size == size(symmetry, flake.radius) and bits.begin_with(wedge, run, run.size)
}

// For each cell, whether it lost its team's vote.
spec fn dissent(flake: Flake, symmetry: Symmetry) -> List<Bool> {
  opaque

  claim result.size == grid.cell_count(flake.radius)

  range_list(0, grid.cell_count(flake.radius)).map(cell => {
    place = Place.of(cell, flake.radius)
    has_bit(verdict_on(flake, symmetry, place.orbit).dissenters, place.member)
  })
}

// The numbers of the cells that lose their votes, in rising order.
pub spec fn outvoted(flake: Flake, symmetry: Symmetry) -> List<Int> {
  claim flaw_list.are_flaws(result, flake.radius) by {
    bits.ones_are_exact(dissent(flake, symmetry), grid.cell_count(flake.radius))
  }

  ones(dissent(flake, symmetry), grid.cell_count(flake.radius))
}

pub spec fn Folded.is_fold_of(self, flake: Flake) -> Bool {
  is_voted(@wedge, flake, @symmetry) and @flaws == outvoted(flake, @symmetry)
}

pub fn Folded.empty() -> Folded { Folded { symmetry: :full, wedge: [], flaws: [] } }

// Holds a flake's votes under one symmetry, and keeps its wedge and flaws in place of the last
// flake's, in the same lists.
pub inline fn Folded.refill(edit self, flake: Flake, survey: Survey, symmetry: Symmetry) {
  proved require survey.describes(flake)
  claim never panics
  claim @symmetry == symmetry and @is_fold_of(flake)

  @symmetry = symmetry
  @flaws.clear()

  // Whole words are stored, so there has to be room past the end.
  wedge_size = size(symmetry, flake.radius)
  @wedge.grow_to(wedge_size + 8, 0)
  if symmetry == :full {
    fold_fully(flake, survey, edit @wedge, edit @flaws)
  } else {
    fold_by_teams(flake, symmetry, edit @wedge, edit @flaws)
  }

  proof spare_bytes_can_go(@wedge, flake, symmetry)
  @wedge.truncate(wedge_size)
}

pub inline fn unfold(symmetry: Symmetry, wedge: [u8], flaws: [Size], radius: Radius) -> Flake {
  proved require wedge.size == size(symmetry, radius)
  proved require every flaw in flaws { flaw < grid.cell_count(radius) }
  claim never panics
  claim result.radius == radius and is_unfolding(result, symmetry, wedge, flaws)

  var flake = spread(symmetry, wedge, radius)
  for i, flaw in flaws {
    invariant flake.radius == radius and is_unfolding(flake, symmetry, wedge, flaws[..i])

    flake.flip(flaw)
  }

  flake
}

// Whether the wedge makes this cell ice.
spec fn ice_from(wedge: [u8], symmetry: Symmetry, cell: Size, radius: Radius) -> Bool {
  place = Place.of(cell, radius)
  has_bit(pattern_from(wedge, symmetry, place.orbit, radius), place.member)
}

// Whether each cell is as the wedge makes it, and then flipped each time that it's listed.
pub spec fn is_unfolding(flake: Flake, symmetry: Symmetry, wedge: [u8], flaws: [Int]) -> Bool {
  every cell in 0..grid.cell_count(flake.radius) {
    flake.is_ice(cell)
      == (ice_from(wedge, symmetry, cell, flake.radius) != (flaws.count_of(cell) % 2 == 1))
  }
}

// Every flake comes back cell for cell, under every symmetry.
pub proof fn unfolding_undoes_folding(flake: Flake, folded: Folded) {
  require folded.is_fold_of(flake)
  claim unfold(folded.symmetry, folded.wedge, folded.flaws, flake.radius) == flake

  only_one_unfolding(
    flake,
    unfold(folded.symmetry, folded.wedge, folded.flaws, flake.radius),
    folded.symmetry,
    folded.wedge,
  )
}

// No other wedge can give the flake with fewer flaws than `Folded.refill` lists.
pub proof fn no_wedge_leaves_fewer_flaws(
  flake: Flake,
  symmetry: Symmetry,
  wedge: [u8],
  flaws: [Size],
) {
  require wedge.size == size(symmetry, flake.radius)
  require every flaw in flaws { flaw < grid.cell_count(flake.radius) }
  claim if unfold(symmetry, wedge, flaws, flake.radius) == flake {
    flaws.size >= outvoted(flake, symmetry).size
  }

  if unfold(symmetry, wedge, flaws, flake.radius) == flake {
    rival_needs_as_many(flake, symmetry, wedge, flaws)
  }
}
