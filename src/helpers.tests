// What the tests of several modules share.
import ./archive
import ./flake { Flake }
import ./grid { Cell, Radius }
import ./record
import ./wedge

pub type SmallRadius = Int where 0 <= it <= 9
pub type ModestRadius = Int where 0 <= it <= 50

pub fn all_cells(radius: Radius) -> List<Cell> {
  var cells = List<Cell>()
  for q in -radius..=radius {
    for r in -radius..=radius {
      if (q + r).abs() <= radius { cells.push(Cell { q, r }) }
    }
  }

  cells
}

pub fn ice_of(flake: Flake) -> List<Cell> {
  all_cells(flake.radius).filter(cell => flake.is_ice(cell.number(flake.radius)))
}

pub fn flake_with(ice: [Cell], radius: Radius) -> Flake {
  var flake = Flake.empty(radius)
  for cell in ice { flake.flip(cell.number(radius)) }
  flake
}

// Packs the flakes one at a time, with no batches and nothing reused.
pub fn records_of(flakes: [Flake]) -> List<u8> {
  var records = List<u8>()
  for flake in flakes {
    record.write(edit records, record.compress(flake), flake.radius)
  }

  records
}

pub fn archive_of(flakes: [Flake], radius: Radius) -> List<u8> {
  archive.encode(records_of(flakes), radius)
}

// A sound record that stores the flake whole, even if a symmetry would make it smaller.
pub fn wasteful_record(flake: Flake) -> List<u8> {
  var bytes = List<u8>()
  record.write(edit bytes, wedge.fold(flake, :lopsided), flake.radius)
  bytes
}
