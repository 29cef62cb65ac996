fn Checksum.followed_by(self, later: Checksum) -> Checksum {
  var running = RunningChecksum()
  running.add(self)
  running.add(later)
  running.finish(@size + later.size)
}

test "joined checksums are the checksum of the joined bytes" (first: List<u8>, second: List<u8>) {
  expect Checksum.of(first).followed_by(Checksum.of(second)) == Checksum.of(first + second)
}

test "a long piece joins too" {
  long = List.filled_by(300_001, i => u8.wrap(i * i))
  expect Checksum.of("snow").followed_by(Checksum.of(long)) == Checksum.of(concat(["snow", long]))
}

test "pieces too long to make can be joined in either order" (crcs: [u32; 3], a: u32, b: u32) {
  first = Checksum { crc: crcs[0], size: 1 }
  second = Checksum { crc: crcs[1], size: Int(a) << 20 }
  third = Checksum { crc: crcs[2], size: Int(b) << 20 }
  expect first.followed_by(second).followed_by(third)
    == first.followed_by(second.followed_by(third))
}
