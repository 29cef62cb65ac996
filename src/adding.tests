import system { FakeDisk }
import ./flake { Flake }
import ./grid { Radius }
import ./helpers { SmallRadius, archive_of, flake_with, ice_of }
import ./samples { Sample }

with Fs, Disk, FileInfo, FileControl = FakeDisk.new()

// The plain version moves each flake to the largest grid by its cells' coordinates.
fn plainly_packed(flakes: [Flake]) -> List<u8> {
  radius: Radius = flakes.map(flake => flake.radius).max() else 0
  archive_of(flakes.map(flake => flake_with(ice_of(flake), radius)), radius)
}

test "drawings of any sizes make the plain version's archive, however they're dealt into adds" (
  steps: List<(Sample, SmallRadius, Bool)>,
  flake_limit: SmallRadius,
) {
  var flakes = List<Flake>(), text = List<u8>(), saved_count = 0
  for (sample, radius, ends_add) in steps {
    flake = sample.flake(radius)
    text.extend("flake\n")
    flake.draw(line => text.extend(line))
    flakes.push(flake)
    if not ends_add and flakes.size < steps.size { continue }

    io.save("drawn", replace(edit text, []))
    expect add("mine", pack_drawings("drawn", flake_limit + 1)).old_count == saved_count
    expect io.read("mine") == plainly_packed(flakes)
    saved_count = flakes.size
  }
}
