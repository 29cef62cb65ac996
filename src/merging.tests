import system { FakeDisk }
import ./flake { Flake }
import ./helpers { SmallRadius, archive_of, records_of, wasteful_record }
import ./samples { Sample }

with Fs, Disk, FileInfo, FileControl = FakeDisk.new()

fn merged(archives: [Archive]) -> List<u8> { Merger.at_largest_radius(archives).encode().0 }

test "merging makes the archive that packing all the flakes at the largest radius would" (
  first: (List<Sample>, SmallRadius),
  second: (List<Sample>, SmallRadius),
) {
  largest = max(first.1, second.1)
  var archives = List<Archive>(), all = List<Flake>()
  for (samples, radius) in [first, second] {
    flakes = samples.map(sample => sample.flake(radius))
    archives.push(Archive.of(records_of(flakes), radius))
    for flake in flakes { all.push(flake.resized(largest)) }
  }

  expect merged(archives) == archive_of(all, largest)
}

test "a record stays as it was stored, unless its radius grows" {
  flake = Sample { symmetry: :full, seed: 1, blemishes: [] }.flake(6)
  wasteful = wasteful_record(flake)
  expect merged([Archive.of(wasteful, 6), Archive.of([], 6)]) == archive.encode(wasteful, 6)
  expect merged([Archive.of(wasteful, 6), Archive.of([], 7)]) == archive_of([flake.resized(7)], 7)
}

test "small flakes that become large are packed a few at a time" {
  archives = [Archive.of(records_of(List.filled(50, Flake.empty(0))), 0), Archive.of([], 65_535)]
  expect Merger.at_largest_radius(archives).batch_count() == 50
}

test "large flakes that become small are unfolded a few at a time" {
  archives = [Archive.of(records_of(List.filled(3, Flake.empty(700))), 700)]
  expect Merger(archives, 0).batch_count() == 3
}

test "a smaller radius is refused for the first flake that it would cut, in any batch" {
  first = each(0, 511, 512, 1099)
  var flakes = List.filled(1100, Flake.empty(3))
  for edit flake in flakes[first..] { flake.flip(grid.Cell { q: 1, r: 1 }.number(3)) }
  archives = [Archive.of(records_of(flakes), 3)]
  expect Merger(archives, 1).encode() fails TooWide { index: first, radius: 1 }
  expect Merger(archives, 2).encode().0 == archive_of(flakes.map(flake => flake.resized(2)), 2)
}
