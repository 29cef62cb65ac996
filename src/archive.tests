import ./flake { Flake }
import ./helpers { SmallRadius }
import ./samples { Sample }
import ./symmetry { Symmetry }

fn packed(flakes: [Flake], radius: Radius) -> List<u8> {
  var records = List<u8>()
  for flake in flakes { record.write(edit records, record.compress(flake), radius) }
  encode(records, radius)
}

fn one_of_each_symmetry() -> List<u8> {
  packed(Symmetry.all.map(symmetry => Sample { symmetry, seed: 1, blemishes: [9, 70] }.flake(6)), 6)
}

test "the format, worked by hand" {
  // Every cell is ice but the last, so the wedge's four cells are ice and cell 18 is a flaw.
  var flake = Flake.empty(2)
  for number in 0..18 { flake.flip(number) }
  bytes = packed([flake], 2)
  expect bytes[..14] == ['S', 'N', 'O', '1', 22, 0, 0, 0, 0, 0, 0, 0, 2, 0]
  expect bytes[14..18] == [0, 0b1111, 1, 0b010_100]
  expect bytes[18..] == crc.crc32(0, bytes[..18]).le_bytes()
}

test "every flake comes back cell for cell" (samples: List<Sample>, radius: SmallRadius) {
  flakes = samples.map(sample => sample.flake(radius))
  archive = decode(packed(flakes, radius))
  expect archive.flakes.map(folded => folded.unfold(archive.radius)) == flakes
}

test "an archive that's cut short anywhere is refused" {
  bytes = one_of_each_symmetry()
  for kept in 0..bytes.size { expect decode(bytes[..kept]) fails :cut_short }
}

test "extra bytes and other files are refused" {
  expect decode(one_of_each_symmetry() + [0]) fails :trailing_bytes
  expect decode("a letter about the weather") fails :not_an_archive
  expect decode("no") fails :not_an_archive
}

test "any flipped bit is refused" {
  var bytes = one_of_each_symmetry()
  for at in 0..bytes.size {
    for bit in 0..8 {
      bytes[at] ^= u8(1) << bit
      expect decode(bytes) fails _
      bytes[at] ^= u8(1) << bit
    }
  }
}

fn forged(take bytes: List<u8>, at: Size, byte: u8) -> List<u8> {
  end = bytes.size - checksum_size
  bytes[at] = byte
  bytes.store_le32(end, crc.crc32(0, bytes[..end]))
  bytes
}

test "an impossible flake is refused even if the checksum is right" {
  expect decode(forged(one_of_each_symmetry(), header_size, 16)) fails :bad_flake
  expect decode(forged(one_of_each_symmetry(), radius_offset + 1, 0xff)) fails :bad_flake
}

test "a forged archive is refused, or else unfolds" {
  bytes = one_of_each_symmetry()
  for at in radius_offset..bytes.size - checksum_size {
    for byte in [u8(0), 1, 15, 0x80, 0xff] {
      archive = decode(forged(bytes, at, byte)) catch :bad_flake { continue }
      for folded in archive.flakes {
        expect folded.unfold(archive.radius).radius == archive.radius
      }
    }
  }
}
