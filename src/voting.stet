// The vote within one orbit. An orbit has at most 4,096 patterns of ice, so every outcome under
// every symmetry is worked out when the program is built, and packing only looks them up.
//
// A pattern has a bit for each of an orbit's cells, and a set of winners has one for each team.
import ./grid { OrbitKind, OrbitSize }
import ./symmetry { Symmetry }

part proofs/voting

// The tables have a slot for each pattern of each kind of orbit.
pub table first_slot(kind: OrbitKind) -> Size {
  :sector => 0
  :seam   => 4096
  :spine  => 4096 + 64
  :centre => 4096 + 64 + 64
}

const slot_count = first_slot(:centre) + 2

// The outcome of an orbit's votes, and the pattern of the cells that disagree with it.
pub data Verdict { winners: u16, dissenters: u16 }

pub inline fn verdicts(symmetry: Symmetry) -> [Verdict] {
  claim result.size == slot_count
  claim every kind: OrbitKind {
    every pattern in 0..=Int(kind.solid_pattern()) {
      result[first_slot(kind) + pattern] == verdict(symmetry, kind, u16(pattern))
    }
  }

  tables.verdicts.chunk(Int(symmetry), slot_count)
}

// How many flaws a slot leaves under each symmetry. The sixteen counts are side by side, so that
// one pass over a flake can try all the symmetries at once.
pub inline fn flaw_counts(slot: Size) -> [u8; 16] {
  claim every i in 0..16 {
    result[i] == verdicts(Symmetry.all[i])[slot].dissenters.count_ones()
  }

  tables.flaw_counts[slot]
}

pub inline fn team_count(symmetry: Symmetry, kind: OrbitKind) -> OrbitSize {
  roster.counts[4 * Int(symmetry) + Int(kind)]
}

pub inline fn pattern_by_winners(symmetry: Symmetry, kind: OrbitKind) -> [u16] {
  claim result.size == 1 << team_count(symmetry, kind)
  claim every winners, pattern in result { pattern == unfolded(symmetry, kind, winners) }

  tables.spreads[4 * Int(symmetry) + Int(kind)]
}

// The outcome for an orbit that has this pattern.
pub spec fn verdict(symmetry: Symmetry, kind: OrbitKind, pattern: u16) -> Verdict {
  opaque
  winners = majorities(teams_of(symmetry, kind), pattern)
  Verdict { winners, dissenters: pattern ^ joined(teams_of(symmetry, kind), winners) }
}

// The pattern that an orbit unfolds to, if the wedge has these winners for it.
pub spec fn unfolded(symmetry: Symmetry, kind: OrbitKind, winners: Int) -> u16 {
  opaque
  joined(teams_of(symmetry, kind), u16.wrap(winners))
}

// The teams of each kind of orbit, under each symmetry.
type Roster { teams: List<List<u16>>, counts: List<OrbitSize> }
  claim @teams.size == 64 and @counts.size == 64

  // Each of an orbit's cells is in just one team.
  claim every i, teams in @teams {
    teams.size == @counts[i]
      and are_disjoint(teams)
      and joined(teams, 0xffff) == OrbitKind.all[i % 4].solid_pattern()
  }

const roster = list_teams()

fn list_teams() -> Roster {
  var all = List<List<u16>>(), counts = List<OrbitSize>()
  for i in 0..64 {
    kind = OrbitKind.all[i % 4]
    teams = Symmetry.all[i / 4].teams(kind)
    if not is_partition(teams, kind.solid_pattern()) { panic("a cell has no team, or two") }
    counts.push(OrbitSize(teams.size))
    all.push(teams)
  }

  Roster { teams: all, counts }
}

fn is_partition(teams: [u16], cells: u16) -> Bool {
  claim if result {
    teams.size <= 12 and are_disjoint(teams) and joined(teams, 0xffff) == cells
  }

  if teams.size > 12 { return false }
  var seen = u16(0)
  for i, team in teams {
    invariant are_disjoint(teams[..i]) and seen == joined(teams[..i], 0xffff)

    if seen & team != 0 { return false }
    seen |= team
  }

  seen == cells
}

fn teams_of(symmetry: Symmetry, kind: OrbitKind) -> [u16] {
  roster.teams[4 * Int(symmetry) + Int(kind)]
}

// Whether no two teams share a cell.
spec fn are_disjoint(teams: [u16]) -> Bool {
  last = teams.last() else return true
  earlier = teams[..teams.size - 1]
  are_disjoint(earlier) and joined(earlier, 0xffff) & last == 0
}

// The cells of the teams that have a bit among the winners.
spec fn joined(teams: [u16], winners: u16) -> u16 {
  claim if winners == 0 { result == 0 }

  last = teams.last() else return 0
  joined(teams[..teams.size - 1], winners)
    | (if has_bit(winners, teams.size - 1) { last } else { 0 })
}

// A bit for each team in which ice leaves fewer flaws than air.
spec fn majorities(teams: [u16], pattern: u16) -> u16 {
  last = teams.last() else return 0
  wins = teams.size <= 16 and dissenters(last, pattern, true) < dissenters(last, pattern, false)
  majorities(teams[..teams.size - 1], pattern)
    | (if wins { u16(1) <<% (teams.size - 1) } else { 0 })
}

// A proof knows a large constant only by its type, so the claims say what's in each table.
type Tables { spreads: List<List<u16>>, verdicts: List<Verdict>, flaw_counts: List<[u8; 16]> }
  claim @spreads.size == 64
    and @verdicts.size == 16 * slot_count
    and @flaw_counts.size == slot_count
  claim every i, patterns in @spreads {
    patterns.size == 1 << roster.teams[i].size and every winners, pattern in patterns {
      pattern == joined(roster.teams[i], u16.wrap(winners))
    }
  }
  claim every i, outcome in @verdicts {
    outcome
      == verdict(Symmetry.all[i / slot_count], kind_at(i % slot_count), pattern_at(i % slot_count))
  }
  claim every slot, counts in @flaw_counts {
    every i in 0..16 {
      counts[i] == @verdicts[i * slot_count + slot].dissenters.count_ones()
    }
  }

const tables = tabulate()

fn tabulate() -> Tables {
  outcomes = List.filled_by(16 * slot_count, i => {
    decide(Symmetry.all[i / slot_count], kind_at(i % slot_count), pattern_at(i % slot_count))
  })

  Tables {
    spreads: roster.teams.map(teams => all_spreads(teams)),
    verdicts: outcomes,
    flaw_counts: List.filled_by(slot_count, slot => count_dissenters(outcomes, slot)),
  }
}

fn kind_at(slot: Size) -> OrbitKind {
  if slot < first_slot(:seam) { return :sector }
  if slot < first_slot(:spine) {
    :seam
  } else if slot < first_slot(:centre) {
    :spine
  } else {
    :centre
  }
}

fn pattern_at(slot: Size) -> u16 { u16.wrap(slot - first_slot(kind_at(slot))) }

fn decide(symmetry: Symmetry, kind: OrbitKind, pattern: u16) -> Verdict {
  claim result == verdict(symmetry, kind, pattern)

  teams = teams_of(symmetry, kind)
  winners = vote(teams, pattern)
  Verdict { winners, dissenters: pattern ^ spread(teams, winners) }
}

// Whether a team's cell in the wedge is ice. A tied vote falls to air.
fn ice_wins(team: u16, pattern: u16) -> Bool {
  claim result == (dissenters(team, pattern, true) < dissenters(team, pattern, false))

  // No more than half of a team is ever listed as flaws.
  claim 2 * dissenters(team, pattern, result) <= team.count_ones()

  2 * (team & pattern).count_ones() > team.count_ones()
}

// How many of a team's cells would be flaws if the wedge had ice there, or air.
spec fn dissenters(team: u16, pattern: u16, is_ice: Bool) -> Int {
  (team & (if is_ice { ~pattern } else { pattern })).count_ones()
}

fn vote(teams: [u16], pattern: u16) -> u16 {
  claim result == majorities(teams, pattern)

  var winners = u16(0)
  for i, team in teams {
    invariant winners == majorities(teams[..i], pattern)

    if ice_wins(team, pattern) { winners |= u16(1) << i }
  }

  winners
}

// The pattern in which every cell agrees with its team's winner.
fn spread(teams: [u16], winners: u16) -> u16 {
  claim result == joined(teams, winners)

  var pattern = u16(0)
  for i, team in teams {
    if (winners >> i) & 1 == 1 { pattern |= team }
  }

  pattern
}

fn all_spreads(teams: [u16]) -> List<u16> {
  claim result.size == 1 << teams.size
  claim every winners, pattern in result { pattern == joined(teams, u16.wrap(winners)) }

  List.filled_by(1 << teams.size, winners => spread(teams, u16(winners)))
}

fn count_dissenters(outcomes: [Verdict], slot: Size) -> [u8; 16] {
  claim every i in 0..16 {
    result[i] == outcomes[i * slot_count + slot].dissenters.count_ones()
  }

  var counts = [u8(0); 16]
  for position in 0..16 {
    counts[position] = u8(outcomes[position * slot_count + slot].dissenters.count_ones())
  }

  counts
}
