// The CRC-32 of some bytes, in a form that lets the pieces of a file be summed in any order.
import crc

pub data Checksum { crc: u32, size: Size }

pub fn Checksum.of(bytes: [u8]) -> Checksum {
  Checksum { crc: crc.crc32(0, bytes), size: bytes.size }
}

// The checksum of bytes that come a few at a time. It doesn't count them, since the proof that
// reading never panics couldn't show that such a sum stays in range.
pub type RunningChecksum { crc: u32 }

pub fn RunningChecksum.new() -> RunningChecksum { RunningChecksum { crc: 0 } }

pub fn RunningChecksum.add(edit self, next: Checksum) { @crc = next.crc_after(@crc) }

// `size` is how many bytes were added in all.
pub fn RunningChecksum.finish(self, size: Size) -> Checksum { Checksum { crc: @crc, size } }

// The CRC of some earlier bytes and then these. A CRC is the remainder of a polynomial, and each
// byte that follows multiplies the earlier ones by x^8.
pub fn Checksum.crc_after(self, earlier_crc: u32) -> u32 {
  var shifted = earlier_crc
  for bit, factor in shifts {
    if (@size >> bit) & 1 == 1 { shifted = multiply(shifted, factor) }
  }

  shifted ^ @crc
}

// A polynomial has x^0 in its highest bit.
const polynomial: u32 = 0xedb8_8320
const x_to_the_8: u32 = 1 << 23

// The factor for one byte that follows, for two, for four, and so on.
const shifts: [u32; 57] = repeated_squares(x_to_the_8)

fn repeated_squares(first: u32) -> [u32; 57] {
  var squares = [first; 57]
  for i in 1..57 { squares[i] = multiply(squares[i - 1], squares[i - 1]) }
  squares
}

fn multiply(a: u32, b: u32) -> u32 {
  var product = u32(0)
  for bit in 0..32 {
    product = (product >> 1) ^ ((product & 1) * polynomial) ^ (((a >> bit) & 1) * b)
  }

  product
}
