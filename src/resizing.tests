import system { FakeDisk }
import ./grid { Cell }
import ./helpers { SmallRadius, archive_of, flake_with, ice_of, wasteful_record }
import ./samples { Sample }

with Fs, Disk, FileInfo, FileControl = FakeDisk.new()

// The plain version knows each flake by the coordinates of its ice.
fn plainly_packed(flakes: [List<Cell>], radius: Radius) -> List<u8> {
  archive_of(flakes.map(ice => flake_with(ice, radius)), radius)
}

fn resize_mine(radius: Radius) { _ = resize(saving.open_to_replace("mine"), "mine", radius) }

test "each resize makes the plain version's archive, or is refused if it would lose ice" (
  samples: List<(Sample, SmallRadius)>,
  radii: List<SmallRadius>,
) {
  flakes = samples.map(((sample, radius)) => ice_of(sample.flake(radius)))
  first_radius: Radius = samples.map(((_, radius)) => radius).max() else 0
  original = plainly_packed(flakes, first_radius)
  io.save("mine", original)
  for radius in radii {
    before = io.read("mine")
    if flakes.find_where(ice => ice.any(cell => cell.ring() > radius)) is some(index) {
      expect resize_mine(radius) fails TooWide { index, radius }
      expect io.read("mine") == before
    } else {
      resize_mine(radius)
      expect io.read("mine") == plainly_packed(flakes, radius)
    }
  }

  resize_mine(20)
  expect io.read("mine") == plainly_packed(flakes, 20)
  resize_mine(first_radius)
  expect io.read("mine") == original
}

test "at the archive's own radius, even a wasteful record keeps its bytes" {
  flake = Sample { symmetry: :full, seed: 1, blemishes: [] }.flake(6)
  wasteful = wasteful_record(flake)
  io.save("mine", archive.encode(wasteful, 6))
  resize_mine(6)
  expect io.read("mine") == archive.encode(wasteful, 6)
}
