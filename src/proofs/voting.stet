// Why the outcome of an orbit's votes is exact, and the best that there is.
part of voting

// The flaws are just what the winners leave over.
pub proof fn verdict_is_exact(symmetry: Symmetry, kind: OrbitKind, pattern: u16) {
  spec outcome = verdict(symmetry, kind, pattern)
  claim outcome.winners < 1 << team_count(symmetry, kind)
  claim outcome.dissenters == pattern ^ unfolded(symmetry, kind, outcome.winners)

  majorities_are_exact(teams_of(symmetry, kind), pattern)
}

// No other winners leave fewer flaws.
pub proof fn verdict_is_best(symmetry: Symmetry, kind: OrbitKind, pattern: u16, rival: Int) {
  require pattern <= kind.solid_pattern()
  claim verdict(symmetry, kind, pattern).dissenters.count_ones()
    <= (pattern ^ unfolded(symmetry, kind, rival)).count_ones()

  spec teams = teams_of(symmetry, kind)
  teams_are_sound(symmetry, kind)
  majorities_are_exact(teams, pattern)
  majorities_are_best(teams, pattern, majorities(teams, pattern), u16.wrap(rival))
  prove pattern & kind.solid_pattern() == pattern
}

pub proof fn unfolded_fits(symmetry: Symmetry, kind: OrbitKind, winners: Int) {
  claim unfolded(symmetry, kind, winners) <= kind.solid_pattern()

  joined_is_within(teams_of(symmetry, kind), u16.wrap(winners))
}

// At most half of an orbit's cells are flaws, and none if they all agree.
pub proof fn flaws_are_few(symmetry: Symmetry, kind: OrbitKind, pattern: u16) {
  require pattern <= kind.solid_pattern()

  spec flaws = verdict(symmetry, kind, pattern).dissenters
  claim flaws <= kind.solid_pattern() and flaws.count_ones() <= 6
  claim if pattern == 0 or pattern == kind.solid_pattern() { flaws == 0 }

  verdict_is_exact(symmetry, kind, pattern)
  unfolded_fits(symmetry, kind, verdict(symmetry, kind, pattern).winners)
  teams_are_sound(symmetry, kind)
  prove unfolded(symmetry, kind, 0) == 0
  prove unfolded(symmetry, kind, 0xffff) == kind.solid_pattern()
  verdict_is_best(symmetry, kind, pattern, 0)
  verdict_is_best(symmetry, kind, pattern, 0xffff)
}

// With six mirrors, each orbit is one team.
pub proof fn six_mirrors_make_one_team(kind: OrbitKind) {
  claim team_count(:full, kind) == 1
  claim unfolded(:full, kind, 0) == 0 and unfolded(:full, kind, 1) == kind.solid_pattern()
}

proof fn teams_are_sound(symmetry: Symmetry, kind: OrbitKind) {
  spec teams = teams_of(symmetry, kind)
  claim teams.size == team_count(symmetry, kind)
  claim are_disjoint(teams) and joined(teams, 0xffff) == kind.solid_pattern()
}

proof fn joined_is_within(teams: [u16], winners: u16) {
  require teams.size <= 16
  claim joined(teams, winners) & joined(teams, 0xffff) == joined(teams, winners)

  if teams.size > 0 { joined_is_within(teams[..teams.size - 1], winners) }
}

spec fn follows_majority(teams: [u16], pattern: u16, winners: u16) -> Bool {
  every i, team in teams {
    has_bit(winners, i) == (dissenters(team, pattern, true) < dissenters(team, pattern, false))
  }
}

proof fn majorities_are_exact(teams: [u16], pattern: u16) {
  require teams.size <= 12
  claim majorities(teams, pattern) < 1 << teams.size
  claim follows_majority(teams, pattern, majorities(teams, pattern))

  if teams.size > 0 { majorities_are_exact(teams[..teams.size - 1], pattern) }
}

// Teams share no cells, so winners that are the best for each are the best for all.
proof fn majorities_are_best(teams: [u16], pattern: u16, winners: u16, rival: u16) {
  require teams.size <= 12, are_disjoint(teams), follows_majority(teams, pattern, winners)

  spec voters = pattern & joined(teams, 0xffff)
  claim (voters ^ joined(teams, winners)).count_ones()
    <= (voters ^ joined(teams, rival)).count_ones()

  if teams.size > 0 {
    majorities_are_best(teams[..teams.size - 1], pattern, winners, rival)
    one_more_team(teams, pattern, winners)
    one_more_team(teams, pattern, rival)
  }
}

proof fn one_more_team(teams: [u16], pattern: u16, winners: u16) {
  require 0 < teams.size <= 12, are_disjoint(teams)

  spec last = teams.size - 1
  claim ((pattern & joined(teams, 0xffff)) ^ joined(teams, winners)).count_ones()
    == ((pattern & joined(teams[..last], 0xffff)) ^ joined(teams[..last], winners)).count_ones()
      + dissenters(teams[last], pattern, has_bit(winners, last))

  joined_is_within(teams[..last], winners)
  counts_add_up(
    pattern,
    joined(teams[..last], 0xffff),
    joined(teams[..last], winners),
    teams[last],
    has_bit(winners, last),
  )
}

proof fn counts_add_up(pattern: u16, cells: u16, ice: u16, team: u16, is_ice: Bool) {
  require ice & cells == ice, cells & team == 0
  claim ((pattern & (cells | team)) ^ (ice | (if is_ice { team } else { 0 }))).count_ones()
    == ((pattern & cells) ^ ice).count_ones() + dissenters(team, pattern, is_ice) by bits
}
