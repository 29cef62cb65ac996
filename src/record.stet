// One flake as it's stored, and the choice of the symmetry that stores it smallest.
//
//   1 byte    the symmetry's position in its table
//   the wedge, whose size follows from the symmetry and the radius (wedge.stet)
//   the flaws (flaw_list.stet)
import cursor { Cursor }
import ./flake { Flake }
import ./flaw_list
import ./grid { Radius }
import ./symmetry { Symmetry }
import ./wedge { Folded }

pub type UnknownSymmetry {}

// What the ranking needs to know of a flake.
pub data Summary { symmetry: Symmetry, flaw_count: Size }

pub fn Summary.of(folded: Folded) -> Summary {
  Summary { symmetry: folded.symmetry, flaw_count: folded.flaws.size }
}

// Folds a flake by whichever symmetry gives the smallest record.
pub fn compress(flake: Flake) -> Folded {
  wedge.fold(flake, cheapest_symmetry(wedge.count_flaws(flake), flake.radius))
}

// A tie goes to the stronger symmetry, which is the earlier one.
fn cheapest_symmetry(flaw_counts: [Int; 16], radius: Radius) -> Symmetry {
  claim every other: Symmetry {
    size(result, flaw_counts[Int(result)], radius) <= size(other, flaw_counts[Int(other)], radius)
  }

  Symmetry.all.min_by(symmetry => size(symmetry, flaw_counts[Int(symmetry)], radius))
    else panic("there are sixteen symmetries")
}

fn size(symmetry: Symmetry, flaw_count: Size, radius: Radius) -> Size {
  1 + wedge.size(symmetry, radius) + flaw_list.size(flaw_count, radius)
}

pub fn write(edit out: List<u8>, folded: Folded, radius: Radius) {
  out.push(u8(Int(folded.symmetry)))
  out.extend(folded.wedge)
  flaw_list.write(edit out, folded.flaws, radius)
}

pub fn read(edit input: Cursor, radius: Radius) -> Folded {
  symmetry = Symmetry.all.get(input.u8()) else fail UnknownSymmetry {}
  votes = input.bytes(wedge.size(symmetry, radius))
  Folded { symmetry, wedge: votes, flaws: flaw_list.read(edit input, radius) }
}
