// The vote within one orbit. An orbit has at most 4,096 patterns of ice, so every outcome under
// every symmetry is worked out when the program is built, and packing only looks them up.
//
// A pattern has a bit for each of an orbit's cells, and a set of winners has one for each team.
import ./grid { OrbitKind, OrbitSize }
import ./symmetry { Symmetry }

// Every outcome for one kind of orbit under one symmetry.
pub type Outcomes {
  pub readonly team_count: OrbitSize,
  pub readonly winners_by_pattern: List<u16>,
  pub readonly pattern_by_winners: List<u16>,
}

const all_outcomes: List<List<Outcomes>> =
  Symmetry.all.map(symmetry => OrbitKind.all.map(kind => Outcomes(symmetry, kind)))

const all_flaw_counts: List<List<[u8; 16]>> = OrbitKind.all.map(kind => tabulate_flaw_counts(kind))

pub fn outcomes(symmetry: Symmetry, kind: OrbitKind) -> read Outcomes {
  all_outcomes[Int(symmetry)][Int(kind)]
}

// For each pattern, how many flaws it leaves under each symmetry. The sixteen counts are side by
// side, so that one pass over a flake can try all the symmetries at once.
pub fn flaw_counts(kind: OrbitKind) -> [[u8; 16]] { all_flaw_counts[Int(kind)] }

// Whether a team's cell in the wedge is ice. A tied vote falls to air.
fn ice_wins(team: u16, pattern: u16) -> Bool {
  claim result == (dissenters(team, pattern, true) < dissenters(team, pattern, false))

  // No more than half of a team is ever listed as flaws.
  claim 2 * dissenters(team, pattern, result) <= team.count_ones()

  2 * (team & pattern).count_ones() > team.count_ones()
}

// How many of a team's cells would be flaws if the wedge had ice there, or air.
spec fn dissenters(team: u16, pattern: u16, is_ice: Bool) -> Int {
  (team & (if is_ice { ~pattern } else { pattern })).count_ones()
}

fn Outcomes.new(symmetry: Symmetry, kind: OrbitKind) -> Outcomes {
  teams = symmetry.teams(kind)
  Outcomes {
    team_count: teams.size,
    winners_by_pattern: List.filled_by(1 << kind.cell_count, pattern => vote(teams, u16(pattern))),
    pattern_by_winners: List.filled_by(1 << teams.size, winners => spread(teams, u16(winners))),
  }
}

fn vote(teams: [u16], pattern: u16) -> u16 {
  var winners = u16(0)
  for i, team in teams {
    if ice_wins(team, pattern) { winners |= u16(1) << i }
  }

  winners
}

// The pattern in which every cell agrees with its team's winner.
fn spread(teams: [u16], winners: u16) -> u16 {
  var pattern = u16(0)
  for i, team in teams {
    if (winners >> i) & 1 == 1 { pattern |= team }
  }

  pattern
}

fn tabulate_flaw_counts(kind: OrbitKind) -> List<[u8; 16]> {
  var counts = List.filled(1 << kind.cell_count, [u8(0); 16])
  for symmetry in Symmetry.all {
    known = outcomes(symmetry, kind)
    for pattern, winners in known.winners_by_pattern {
      flaws = u16(pattern) ^ known.pattern_by_winners[winners]
      counts[pattern][Int(symmetry)] = u8(flaws.count_ones())
    }
  }

  counts
}
