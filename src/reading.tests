import crc
import system { FakeDisk }
import ./batches { all_flakes }
import ./helpers { SmallRadius, archive_of }
import ./packing
import ./samples { Sample }
import ./symmetry { Symmetry }
import ./winter { Winter }

with Fs, Disk, FileInfo, FileControl = FakeDisk.new()

const radius_offset = 12

fn one_of_each_symmetry() -> List<u8> {
  flakes = Symmetry.all.map(symmetry => Sample { symmetry, seed: 1, blemishes: [9, 70] }.flake(6))
  archive_of(flakes, 6)
}

// Pieces this small split most records, and are smaller than some.
fn opened(bytes: [u8], piece_size: Size = 20) -> Archive {
  Fs.files["winter"] = copy bytes
  open("winter", piece_size)
}

fn Archive.unpack(self, wanted: Batch, batch_size: Size) -> List<Flake> {
  @find(wanted, batch_size).0.flat_map(batch => @flakes(batch))
}

fn decode(bytes: [u8]) -> List<Flake> { opened(bytes).unpack(all_flakes, 3) }

test "every flake comes back cell for cell" (
  samples: List<Sample>,
  radius: SmallRadius,
  piece_size: u8,
  batch_size: u8,
) {
  flakes = samples.map(sample => sample.flake(radius))
  stored = opened(archive_of(flakes, radius), Int(piece_size) + 1)
  expect stored.unpack(Batch { first: 0, count: flakes.size }, Int(batch_size) + 1) == flakes
}

test "any one flake can be found, wherever the pieces fall" {
  flakes = decode(one_of_each_symmetry())
  stored = opened(one_of_each_symmetry(), each(1, 50, 1000))
  for first, flake in flakes {
    expect stored.unpack(Batch { first, count: 1 }, 3) == [flake]
    expect stored.find(Batch { first, count: 1 }, 3).0.map(batch => batch.first) == [first]
  }

  expect stored.find(Batch { first: 16, count: 1 }, 3) == ([], 16)
}

test "a file that's overwritten or cut after its check isn't drawn" {
  bytes = one_of_each_symmetry()
  stored = opened(bytes)
  (found, _) = stored.find(all_flakes, 3)
  writer = io.open_to_write("winter")
  writer.write_at(header_size + 1, [~bytes[header_size + 1]])
  expect stored.flakes(found[0]) fails io.Error { reason: :changed, .. }
  writer.resize(header_size)
  expect stored.flakes(found[1]) fails io.Error { reason: :changed, .. }
}

test "a pack to the same name doesn't disturb an archive that's open" {
  flakes = decode(one_of_each_symmetry())
  stored = opened(one_of_each_symmetry())
  (found, _) = stored.find(all_flakes, 3)
  _ = packing.pack("winter", Winter { flakes: 2, radius: 4 })
  expect open("winter").radius() == 4
  expect found.flat_map(batch => stored.flakes(batch)) == flakes
}

test "an archive that's cut short anywhere is refused" {
  bytes = one_of_each_symmetry()
  for kept in 0..bytes.size { expect decode(bytes[..kept]) fails :cut_short }
}

test "extra bytes and other files are refused" {
  expect decode(one_of_each_symmetry() + [0]) fails :trailing_bytes
  expect decode("a letter about the weather") fails :not_an_archive
  expect decode("no") fails :not_an_archive
}

test "any flipped bit is refused" {
  var bytes = one_of_each_symmetry()
  for at in 0..bytes.size {
    for bit in 0..8 {
      bytes[at] ^= u8(1) << bit
      expect decode(bytes) fails _

      // Even if it made a flake impossible, the checksum is what's blamed.
      if at >= radius_offset { expect opened(bytes).rank() fails Damage.bad_checksum }
      bytes[at] ^= u8(1) << bit
    }
  }
}

fn forged(take bytes: List<u8>, at: Size, byte: u8) -> List<u8> {
  end = bytes.size - checksum_size
  bytes[at] = byte
  bytes.store_le32(end, crc.crc32(0, bytes[..end]))
  bytes
}

test "an impossible flake is refused even if the checksum is right" {
  expect decode(forged(one_of_each_symmetry(), header_size, 16)) fails :bad_flake
  expect decode(forged(one_of_each_symmetry(), radius_offset + 1, 0xff)) fails :bad_flake
}

test "a forged archive is refused, or else unfolds" {
  bytes = one_of_each_symmetry()
  for at in radius_offset..bytes.size - checksum_size {
    for byte in [u8(0), 1, 15, 0x80, 0xff] {
      stored = opened(forged(bytes, at, byte))
      (found, _) = stored.find(all_flakes, 3) catch :bad_flake { continue }
      for batch in found {
        expect stored.flakes(batch).all(flake => flake.radius == stored.radius())
      }
    }
  }
}
