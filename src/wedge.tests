import random
import ./grid
import ./helpers { SmallRadius }
import ./model
import ./samples { Sample }

pub fn survey_of(flake: Flake) -> Survey {
  var survey = Survey.empty()
  survey.refill(flake)
  survey
}

// Folds one flake, in lists of its own.
pub fn fold(flake: Flake, symmetry: Symmetry) -> Folded {
  var folded = Folded.empty()
  folded.refill(flake, survey_of(flake), symmetry)
  folded
}

fn Folded.unfold(self, radius: Radius) -> Flake {
  require @wedge.size == size(@symmetry, radius)
  require every flaw in @flaws { flaw < grid.cell_count(radius) }

  unfold(@symmetry, @wedge, @flaws, radius)
}

test "unfolding undoes folding" (sample: Sample, radius: SmallRadius, symmetry: Symmetry) {
  flake = sample.flake(radius)
  expect fold(flake, symmetry).unfold(radius) == flake
}

test "the vote matches the model's" (sample: Sample, radius: SmallRadius, symmetry: Symmetry) {
  flake = sample.flake(radius)
  expected = model.elect(flake, symmetry)
  folded = fold(flake, symmetry)
  expect folded.flaws == expected.flaws
  expect folded.wedge.size == (expected.wedge_cells + 7) / 8
  expect count_flaws(flake, survey_of(flake))[Int(symmetry)] == expected.flaws.size
}

test "a lone cell comes back from the centre, a mirror line or anywhere else" {
  symmetry = each(Symmetry.all)
  for number in 0..grid.cell_count(5) {
    var flake = Flake.empty(5)
    flake.flip(number)
    expect fold(flake, symmetry).unfold(5) == flake
  }
}

test "no other wedge leaves fewer flaws, trying all of them on a small flake" (sample: Sample) {
  flake = sample.flake(3)

  // These two have wedges of six and seven cells, which fit in one byte.
  for symmetry in [Symmetry.full, :six_turns] {
    flaw_count = fold(flake, symmetry).flaws.size
    for byte in 0..128 {
      rival = Folded { symmetry, wedge: [u8(byte)], flaws: [] }.unfold(3)
      differences = List.filled_by(grid.cell_count(3), n => Int(rival.is_ice(n) != flake.is_ice(n)))
      expect differences.sum() >= flaw_count
    }
  }
}

// The plain version votes on every orbit in turn, a team at a time.
fn plainly_fold(flake: Flake, symmetry: Symmetry) -> Folded {
  var wedge = low_bits.Writer(), flaws = List<Size>()
  for kind in OrbitKind.all {
    teams = symmetry.teams(kind)
    for orbit, pattern in flake.orbits(kind) {
      var dissenters = pattern
      for team in teams {
        is_ice = 2 * (team & pattern).count_ones() > team.count_ones()
        wedge.put(Int(is_ice), 1)
        if is_ice { dissenters ^= team }
      }

      for member in 0..kind.cell_count {
        if (dissenters >> member) & 1 == 1 {
          flaws.push(kind.first_cell(flake.radius) + orbit * kind.cell_count + member)
        }
      }
    }
  }

  Folded { symmetry, wedge: wedge.finish(), flaws }
}

// Its orbits are empty, solid, noisy, or the pattern that's solid only on a mirror line.
fn patchy_flake(seed: u16, radius: Radius) -> Flake {
  var flake = Flake.empty(radius), rng = random.new(seed)
  for kind in OrbitKind.all {
    for edit pattern in flake.orbits(kind) {
      pattern = u16([0, 0xfff, 0x3f, rng.below(4096)][rng.below(4)] % (1 << kind.cell_count))
    }
  }

  flake
}

fn expect_plain_folding(flake: Flake, symmetry: Symmetry) {
  expected = plainly_fold(flake, symmetry)
  expect count_flaws(flake, survey_of(flake))[Int(symmetry)] == expected.flaws.size
  expect expected.unfold(flake.radius) == flake

  var reused = Folded { symmetry: :lopsided, wedge: List.filled(99, u8(0xff)), flaws: [1, 2] }
  reused.refill(flake, survey_of(flake), symmetry)
  expect reused == expected
}

type SeveralBlocks = Int where 0 <= it <= 50

test "folding matches the plain version" (seed: u16, radius: SeveralBlocks, symmetry: Symmetry) {
  flake = patchy_flake(seed, radius)
  expect_plain_folding(flake, symmetry)
  expect_plain_folding(flake, :full)
}

test "folding matches it when the mirror lines fill a block, and when the counts outgrow 16 bits" {
  expect_plain_folding(patchy_flake(1, each(42, 43, 90, 430)), each(Symmetry.full, :two_turns))
}

test "a wedge's spare bits are ignored" {
  expect unfold(:full, [0xf0], [], 2) == Flake.empty(2)
  expect unfold(:six_turns, [0xf0], [], 2) == Flake.empty(2)
}
