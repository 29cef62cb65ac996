// The symmetries that a flake on the grid can have, and which cells match under each.
import ./grid { OrbitKind }

// These are all sixteen subgroups of the hexagon's symmetry group, the strongest first. An archive
// stores a symmetry as its position here, so the order is part of the format. It also settles ties,
// so symmetries that are turned copies of each other are kept together. Otherwise turning a flake
// could change its rank.
//
// A flake looks the same after each of `turns` equal turns. `mirror` is the direction of its first
// mirror line, in degrees anticlockwise from the east. With one, it has as many mirrors as turns.
pub table Symmetry | turns: Turns | mirror: Degrees? | title: Str {
  full             | 6            | 0                | "six mirrors"
  six_turns        | 6            | none             | "six turns"
  three_mirrors_0  | 3            | 0                | "three mirrors at 0"
  three_mirrors_30 | 3            | 30               | "three mirrors at 30"
  two_mirrors_0    | 2            | 0                | "two mirrors at 0"
  two_mirrors_30   | 2            | 30               | "two mirrors at 30"
  two_mirrors_60   | 2            | 60               | "two mirrors at 60"
  three_turns      | 3            | none             | "three turns"
  two_turns        | 2            | none             | "two turns"
  mirror_0         | 1            | 0                | "one mirror at 0"
  mirror_60        | 1            | 60               | "one mirror at 60"
  mirror_120       | 1            | 120              | "one mirror at 120"
  mirror_30        | 1            | 30               | "one mirror at 30"
  mirror_90        | 1            | 90               | "one mirror at 90"
  mirror_150       | 1            | 150              | "one mirror at 150"
  lopsided         | 1            | none             | "lopsided"
}

pub type Turns = Int where 1 <= it <= 6
pub type Degrees = Int where 0 <= it < 360

// How many copies of the wedge make up the flake.
pub fn Symmetry.copies(self) -> Int {
  if @mirror is none { @turns } else { 2 * @turns }
}

// Splits an orbit into teams of cells that match each other. Each team is a mask of the orbit's
// cells, and has one cell in the wedge. They're in the order of their first cells.
pub fn Symmetry.teams(self, kind: OrbitKind) -> List<u16> {
  var teams = List<u16>()
  for cell in 0..kind.cell_count {
    var team = u16(0)
    for other in 0..kind.cell_count {
      if @carries(direction(kind, cell), direction(kind, other)) { team |= u16(1) << other }
    }

    teams.push_unique(team)
  }

  teams
}

fn direction(kind: OrbitKind, cell: Size) -> Degrees {
  kind.first_angle + cell * 360 / kind.cell_count
}

// Whether one of the symmetry's turns or mirrors carries the first direction to the second.
fn Symmetry.carries(self, first: Degrees, second: Degrees) -> Bool {
  step = 360 / @turns
  (second - first) % step == 0
    or (@mirror is some(line) and (first + second - 2 * line) % step == 0)
}
