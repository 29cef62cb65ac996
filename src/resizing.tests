import system { FakeDisk }
import ./flake { Flake }
import ./grid { Cell }
import ./helpers { SmallRadius, all_cells }
import ./samples { Sample }
import ./wedge

with Fs, Disk, FileInfo, FileControl = FakeDisk.new()

// The plain version knows each flake by the coordinates of its ice.
fn plainly_packed(flakes: [List<Cell>], radius: Radius) -> List<u8> {
  var records = List<u8>()
  for ice in flakes {
    var flake = Flake.empty(radius)
    for cell in ice { flake.flip(cell.number(radius)) }
    record.write(edit records, record.compress(flake), radius)
  }

  archive.encode(records, radius)
}

fn ice_of(flake: Flake) -> List<Cell> {
  all_cells(flake.radius).filter(cell => flake.is_ice(cell.number(flake.radius)))
}

fn resize_mine(radius: Radius) { _ = resize(reading.open_to_replace("mine"), "mine", radius) }

test "each resize makes the plain version's archive, or is refused if it would lose ice" (
  samples: List<(Sample, SmallRadius)>,
  radii: List<SmallRadius>,
) {
  flakes = samples.map(((sample, radius)) => ice_of(sample.flake(radius)))
  first_radius: Radius = samples.map(((_, radius)) => radius).max() else 0
  original = plainly_packed(flakes, first_radius)
  io.save("mine", original)
  for radius in radii {
    before = io.read("mine")
    if flakes.find_where(ice => ice.any(cell => cell.ring() > radius)) is some(index) {
      expect resize_mine(radius) fails TooWide { index }
      expect io.read("mine") == before
    } else {
      resize_mine(radius)
      expect io.read("mine") == plainly_packed(flakes, radius)
    }
  }

  resize_mine(20)
  expect io.read("mine") == plainly_packed(flakes, 20)
  resize_mine(first_radius)
  expect io.read("mine") == original
}

test "at the archive's own radius, even a wasteful record keeps its bytes" {
  flake = Sample { symmetry: :full, seed: 1, blemishes: [] }.flake(6)
  var wasteful = List<u8>()
  record.write(edit wasteful, wedge.fold(flake, :lopsided), 6)
  io.save("mine", archive.encode(wasteful, 6))
  resize_mine(6)
  expect io.read("mine") == archive.encode(wasteful, 6)
}
