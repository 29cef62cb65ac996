// Folds a flake into one majority-voted wedge and its flaws, and unfolds it again.
import cursor/low_bits
import ./flake { Flake }
import ./grid { OrbitKind, Radius }
import ./symmetry { Symmetry }
import ./voting

pub data Folded {
  symmetry: Symmetry,
  wedge: List<u8>,    // each orbit's winners in turn, lowest bit first, padded with zeros
  flaws: List<Size>,  // the numbers of the cells that disagree with the wedge, in rising order
}

// How many bytes a wedge takes.
pub fn size(symmetry: Symmetry, radius: Radius) -> Size {
  OrbitKind.all
    .sum(kind => kind.orbit_count(radius) * voting.outcomes(symmetry, kind).team_count)
    .ceil_div(8)
}

// How many flaws `fold` would list under each symmetry, by its position in the table.
pub fn count_flaws(flake: Flake) -> [Int; 16] {
  var totals = [0; 16]
  for kind in OrbitKind.all {
    counts_by_pattern = voting.flaw_counts(kind)
    for pattern in flake.orbits(kind) {
      counts = counts_by_pattern[pattern]
      for i in 0..16 { totals[i] += counts[i] }
    }
  }

  totals
}

pub fn fold(flake: Flake, symmetry: Symmetry) -> Folded {
  var wedge = low_bits.Writer(), flaws = List<Size>()
  for kind in OrbitKind.all {
    outcomes = voting.outcomes(symmetry, kind)
    for orbit, pattern in flake.orbits(kind) {
      first_cell = kind.first_cell(flake.radius) + orbit * kind.cell_count
      winners = outcomes.winners_by_pattern[pattern]
      wedge.put(winners, outcomes.team_count)

      var dissenters = pattern ^ outcomes.pattern_by_winners[winners]
      while dissenters != 0 {
        flaws.push(first_cell + dissenters.trailing_zeros())
        dissenters &= dissenters - 1
      }
    }
  }

  Folded { symmetry, wedge: wedge.finish(), flaws }
}

pub fn unfold(symmetry: Symmetry, wedge: [u8], flaws: [Size], radius: Radius) -> Flake {
  require wedge.size == size(symmetry, radius)

  var flake = Flake.empty(radius), position = 0
  for kind in OrbitKind.all {
    outcomes = voting.outcomes(symmetry, kind)
    for edit pattern in flake.orbits(kind) {
      winners = low_bits.peek_at(wedge, position) & ((u64(1) << outcomes.team_count) - 1)
      position += outcomes.team_count
      pattern = outcomes.pattern_by_winners[Int(winners)]
    }
  }

  for flaw in flaws { flake.flip(flaw) }
  flake
}
