// A slow and plain model of the spec. It moves cells by their coordinates, and knows nothing of
// orbits, angles or tables.
import ./flake { Flake }
import ./grid { Cell }
import ./helpers { all_cells }
import ./symmetry { Symmetry }

// One of the twelve ways to lay the grid on itself: an optional flip from north to south, and then
// some turns of 60 degrees anticlockwise.
pub data Move { is_flipped: Bool, turns: Int }

pub fn Move.apply(self, cell: Cell) -> Cell {
  var moved = if @is_flipped { Cell { q: cell.q + cell.r, r: -cell.r } } else { cell }
  for _ in 0..@turns { moved = Cell { q: -moved.r, r: moved.q + moved.r } }
  moved
}

pub fn moves(symmetry: Symmetry) -> List<Move> {
  match symmetry {
    :full => moves_of([0, 1, 2, 3, 4, 5], [0, 1, 2, 3, 4, 5])
    :six_turns => moves_of([0, 1, 2, 3, 4, 5], [])
    :three_mirrors_0 => moves_of([0, 2, 4], [0, 2, 4])
    :three_mirrors_30 => moves_of([0, 2, 4], [1, 3, 5])
    :two_mirrors_0 => moves_of([0, 3], [0, 3])
    :two_mirrors_30 => moves_of([0, 3], [1, 4])
    :two_mirrors_60 => moves_of([0, 3], [2, 5])
    :three_turns => moves_of([0, 2, 4], [])
    :two_turns => moves_of([0, 3], [])
    :mirror_0 => moves_of([0], [0])
    :mirror_30 => moves_of([0], [1])
    :mirror_60 => moves_of([0], [2])
    :mirror_90 => moves_of([0], [3])
    :mirror_120 => moves_of([0], [4])
    :mirror_150 => moves_of([0], [5])
    :lopsided => moves_of([0], [])
  }
}

fn moves_of(plain: [Int], flipped: [Int]) -> List<Move> {
  plain.map(turns => Move { is_flipped: false, turns })
    + flipped.map(turns => Move { is_flipped: true, turns })
}

// The cells that the moves carry this one to, each listed once.
pub fn images(cell: Cell, among: [Move]) -> List<Cell> {
  var cells = List<Cell>()
  for move in among { cells.push_unique(move.apply(cell)) }
  cells
}

pub data Election { wedge_cells: Int, flaws: List<Size> }

// Holds a vote for each cell among all the cells that match it.
pub fn elect(flake: Flake, symmetry: Symmetry) -> Election {
  allowed = moves(symmetry)
  var wedge_cells = 0, flaws = List<Size>()
  for cell in all_cells(flake.radius) {
    number = cell.number(flake.radius)
    voters = images(cell, allowed).map(image => image.number(flake.radius))
    ice = voters.count(voter => flake.is_ice(voter))
    air = voters.size - ice
    if flake.is_ice(number) != (ice > air) { flaws.push(number) }
    if voters.min() == number { wedge_cells += 1 }
  }

  Election { wedge_cells, flaws: flaws.sorted() }
}
