// The vote within one orbit. An orbit has at most 4,096 patterns of ice, so every outcome under
// every symmetry is worked out when the program is built, and packing only looks them up.
//
// A pattern has a bit for each of an orbit's cells, and a set of winners has one for each team.
import ./grid { OrbitKind, OrbitSize }
import ./symmetry { Symmetry }

// The tables have a slot for each pattern of each kind of orbit.
pub table first_slot(kind: OrbitKind) -> Size {
  :sector => 0
  :seam   => 4096
  :spine  => 4096 + 64
  :centre => 4096 + 64 + 64
}

const slot_count = first_slot(:centre) + 2

// The outcome of an orbit's votes, and the pattern of the cells that disagree with it.
pub data Verdict { winners: u16, dissenters: u16 }

pub inline fn verdicts(symmetry: Symmetry) -> [Verdict] {
  all_verdicts.chunk(Int(symmetry), slot_count)
}

// For each slot, how many flaws it leaves under each symmetry. The sixteen counts are side by side,
// so that one pass over a flake can try all the symmetries at once.
pub const flaw_counts: List<[u8; 16]> = List.filled_by(slot_count, slot => count_dissenters(slot))

pub inline fn team_count(symmetry: Symmetry, kind: OrbitKind) -> OrbitSize {
  all_team_counts[4 * Int(symmetry) + Int(kind)]
}

pub inline fn pattern_by_winners(symmetry: Symmetry, kind: OrbitKind) -> [u16] {
  all_spreads[4 * Int(symmetry) + Int(kind)]
}

const all_teams: List<List<u16>> =
  Symmetry.all.flat_map(symmetry => OrbitKind.all.map(kind => symmetry.teams(kind)))

const all_team_counts: List<OrbitSize> = all_teams.map(teams => OrbitSize(teams.size))

const all_spreads: List<List<u16>> =
  all_teams.map(teams => List.filled_by(1 << teams.size, winners => spread(teams, u16(winners))))

const all_verdicts: List<Verdict> = Symmetry.all.flat_map(symmetry => tabulate_verdicts(symmetry))

// Whether a team's cell in the wedge is ice. A tied vote falls to air.
fn ice_wins(team: u16, pattern: u16) -> Bool {
  claim result == (dissenters(team, pattern, true) < dissenters(team, pattern, false))

  // No more than half of a team is ever listed as flaws.
  claim 2 * dissenters(team, pattern, result) <= team.count_ones()

  2 * (team & pattern).count_ones() > team.count_ones()
}

// How many of a team's cells would be flaws if the wedge had ice there, or air.
spec fn dissenters(team: u16, pattern: u16, is_ice: Bool) -> Int {
  (team & (if is_ice { ~pattern } else { pattern })).count_ones()
}

fn vote(teams: [u16], pattern: u16) -> u16 {
  var winners = u16(0)
  for i, team in teams {
    if ice_wins(team, pattern) { winners |= u16(1) << i }
  }

  winners
}

// The pattern in which every cell agrees with its team's winner.
fn spread(teams: [u16], winners: u16) -> u16 {
  var pattern = u16(0)
  for i, team in teams {
    if (winners >> i) & 1 == 1 { pattern |= team }
  }

  pattern
}

fn tabulate_verdicts(symmetry: Symmetry) -> List<Verdict> {
  var slots = List.filled(slot_count, Verdict { winners: 0, dissenters: 0 })
  for kind in OrbitKind.all {
    teams = symmetry.teams(kind)
    for pattern in 0..1 << kind.cell_count {
      winners = vote(teams, u16(pattern))
      slots[first_slot(kind) + pattern] = Verdict {
        winners,
        dissenters: u16(pattern) ^ spread(teams, winners),
      }
    }
  }

  slots
}

fn count_dissenters(slot: Size) -> [u8; 16] {
  var counts = [u8(0); 16]
  for position, symmetry in Symmetry.all {
    counts[position] = u8(verdicts(symmetry)[slot].dissenters.count_ones())
  }

  counts
}
