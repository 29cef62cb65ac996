import ./grid { Cell, Radius }

pub type SmallRadius = Int where 0 <= it <= 9

pub fn all_cells(radius: Radius) -> List<Cell> {
  var cells = List<Cell>()
  for q in -radius..=radius {
    for r in -radius..=radius {
      if (q + r).abs() <= radius { cells.push(Cell { q, r }) }
    }
  }

  cells
}
