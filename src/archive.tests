import crc
import ./flake { Flake }
import ./helpers { records_of }

test "the format, worked by hand" {
  // Every cell is ice but the last, so the wedge's four cells are ice and cell 18 is a flaw.
  var flake = Flake.empty(2)
  for number in 0..18 { flake.flip(number) }
  bytes = encode(records_of([flake]), 2)
  expect bytes[..14] == ['S', 'N', 'O', '1', 22, 0, 0, 0, 0, 0, 0, 0, 2, 0]
  expect bytes[14..18] == [0, 0b1111, 1, 0b010_100]
  expect bytes[18..] == crc.crc32(0, bytes[..18]).le_bytes()
}
