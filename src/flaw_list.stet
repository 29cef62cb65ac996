// Encodes a flake's flaws, as a count in LEB128 and then the cells' numbers in an Elias-Fano code.
//
// Each number is split into a high part and `low_width` low bits. It's written as the rise in the
// high part (that many zeros and a one) and then the low bits, lowest first. Zeros pad the list to
// the size that it would have if it ended at the grid's last cell. So a list's size depends on how
// many flaws it has and not on where they are, and turning a flake can't change what they cost.
import leb128
import cursor/low_bits { bit_at }
import ./grid { Radius }

part proofs/flaw_list

pub data Invalid {}

// No grid has as many as 2^35 cells.
pub type Count = Int where 0 <= it < 1 << 35

type LowWidth = Int where 0 <= it <= 32

// How many bytes `write` takes for this many flaws.
pub inline fn size(count: Count, radius: Radius) -> Size {
  count_size(count) + numbers_size(count, radius)
}

// Whether these are cells of the grid, in rising order.
pub spec fn are_flaws(flaws: [Int], radius: Radius) -> Bool {
  flaws.size <= grid.cell_count(radius)
    and (every flaw in flaws { 0 <= flaw < grid.cell_count(radius) })
    and every i in 1..flaws.size { flaws[i - 1] < flaws[i] }
}

// Whether the bytes are the list of these flaws, and nothing more.
pub spec fn is_list(list: [u8], flaws: [Int], radius: Radius) -> Bool {
  opaque

  spec count = leb128.encoding(flaws.size)
  are_flaws(flaws, radius)
    and list.size == size(flaws.size, radius)
    and count.is_prefix_of(list)
    and are_numbers(list[count.size..], flaws, low_width(flaws.size, radius))
}

spec fn are_numbers(bytes: [u8], flaws: [Int], width: LowWidth) -> Bool {
  every position in 0..8 * bytes.size {
    bit_at(bytes, position) == Int(is_one(flaws, width, position))
  }
}

// Whether the code of these numbers has a one at this position.
spec fn is_one(flaws: [Int], width: LowWidth, position: Int) -> Bool {
  last = flaws.last() else return false
  is_one(flaws[..flaws.size - 1], width, position)
    or has_bit(one_and_low_bits(last, width), position - mark(last, flaws.size - 1, width))
}

// Where the one is that ends the rise to the flaw at this index.
spec fn mark(flaw: Int, index: Int, width: LowWidth) -> Int {
  (flaw >> width) + index * (width + 1)
}

spec fn one_and_low_bits(flaw: Int, width: LowWidth) -> u64 {
  2 * (u64.wrap(flaw) & low_bits.low_mask(width)) + 1
}

pub simd fn write(edit out: List<u8>, flaws: [Size], radius: Radius) {
  proved require are_flaws(flaws, radius)
  claim never panics
  claim out.size == (old out).size + size(flaws.size, radius) and (old out).is_prefix_of(out)
  claim is_list(out[(old out).size..], flaws, radius)

  proof count_takes_its_size(flaws.size)
  leb128.put(edit out, u64(flaws.size))

  // Whole words are stored, so there has to be room past the end.
  start = out.size
  end = start + numbers_size(flaws.size, radius)
  out.grow_to(end + 8, 0)
  proof numbers_fit(flaws, radius)
  write_numbers(edit out[start..], flaws, low_width(flaws.size, radius))
  out.truncate(end)
}

inline fn write_numbers(edit numbers: [u8], flaws: [Size], width: LowWidth) {
  proved require every byte in numbers { byte == 0 }
  proved require every i, flaw in flaws { mark(flaw, i, width) < 8 * (numbers.size - 8) }
  proved require every i in 1..flaws.size { flaws[i - 1] < flaws[i] }
  claim never panics
  claim are_numbers(numbers, flaws, width)

  // The word holds the bits that have been written from the byte `at` on.
  var word = u64(0), at = 0
  for i, flaw in flaws {
    invariant are_numbers(numbers, flaws[..i], width) and holds_tail(word, at, flaws[..i], width)

    position = (flaw >> width) + i * (width + 1)
    field = 2 * (u64(flaw) & ((u64(1) << width) - 1)) + 1
    spec (before, last_word) = (numbers, word)
    proof marks_rise(flaws, i, width)
    word = (word >> min(8 * (position / 8 - at), 63)) | (field <<% (position % 8))
    proof tail_moves_on(last_word, at, word, flaws[..i + 1], width)
    at = position / 8
    numbers.store_le64(at, word)
    proof tail_is_stored(before, numbers, word, at, flaws[..i + 1], width)
  }
}

// What a list's first bytes say: how many flaws it has, where their numbers start, and where it
// ends.
pub data Extent { count: Count, numbers_start: Int, end: Int }

// Returns none if the bytes run out inside the count. The list's end may be past them too.
pub inline fn extent(bytes: [u8], start: Int, radius: Radius) -> Extent? fails Invalid {
  require 0 <= start <= 1 << 57
  claim never panics
  claim if succeeds and result is some(list) {
    list.count <= grid.cell_count(radius)
      and start < list.numbers_start <= bytes.size
      and list.numbers_start == start + count_size(list.count)
      and list.end == start + size(list.count, radius)
  }

  // Any count that's been written is read back.
  claim every count in 0..=grid.cell_count(radius) {
    if appears_at(bytes, leb128.encoding(count), start) {
      succeeds and result is some(list) and list.count == count
    }
  } by {
    count_is_spelt(bytes, start, count)
  }

  var count = 0
  for i in 0..5 {
    byte = try bytes.get(start + i)
    count += Int(byte % 128) << (7 * i)
    if byte < 128 {
      if count > grid.cell_count(radius) or (byte == 0 and i > 0) { break }
      numbers_start = start + i + 1
      return Extent { count, numbers_start, end: numbers_start + numbers_size(count, radius) }
    }
  }

  fail Invalid {}
}

// The numbers that a plain reader would find, a bit at a time.
pub spec fn numbers_in(bytes: [u8], count: Size, radius: Radius) -> List<Int> {
  range_list(0, count).map(i => number_in(bytes, i, low_width(count, radius)))
}

// Whether the bytes have that many numbers, and they could be a flake's flaws.
pub spec fn has_numbers(bytes: [u8], count: Size, radius: Radius) -> Bool {
  spec width = low_width(count, radius)
  every i in 0..count {
    mark_in(bytes, i, width) < 8 * bytes.size
      and 0 <= number_in(bytes, i, width) < grid.cell_count(radius)
      and (i == 0 or number_in(bytes, i - 1, width) < number_in(bytes, i, width))
  }
}

spec fn number_in(bytes: [u8], index: Int, width: LowWidth) -> Int {
  opaque

  position = mark_in(bytes, index, width)
  (position - index * (width + 1)) * (1 << width) + low_bits.number_at(bytes, position + 1, width)
}

spec fn mark_in(bytes: [u8], index: Int, width: LowWidth) -> Int {
  next_one(bytes, if index <= 0 { 0 } else { mark_in(bytes, index - 1, width) + width + 1 })
}

spec fn next_one(bytes: [u8], position: Int) -> Int {
  decreases 8 * bytes.size - position
  claim result >= position

  if position >= 8 * bytes.size or bit_at(bytes, position) == 1 { return position }
  next_one(bytes, position + 1)
}

// How many of the bits that `peek_at` gives are sure to be real.
const peek_width = 57

// Fills `flaws` with the numbers at the start of the bytes. Other data may follow the list, but a
// number that reached into it would be past the grid's last cell.
pub inline fn read_numbers(edit flaws: [Size], bytes: [u8], radius: Radius) fails Invalid {
  require flaws.size <= grid.cell_count(radius)
  claim never panics

  // Whatever the bytes, each flaw is a cell of the grid, and none is listed twice.
  claim if succeeds {
    every flaw in flaws { flaw < grid.cell_count(radius) }
  }

  claim if succeeds {
    every i in 1..flaws.size { flaws[i - 1] < flaws[i] }
  }

  // Whatever has been written is read back.
  spec has_list = has_numbers(bytes, (old flaws).size, radius)
  claim if has_list { succeeds and flaws == numbers_in(bytes, flaws.size, radius) }

  count = flaws.size
  cell_count = grid.cell_count(radius)
  width = low_width(count, radius)
  low_mask = (u64(1) << width) - 1
  var done: Size = 0, high = 0, previous = -1
  while done < count {
    invariant done <= count
      and (done == 0 or flaws[done - 1] == previous)
      and (done > 0 or previous == -1)
    invariant every i in 1..done { flaws[i - 1] < flaws[i] }
    invariant high >= 0
    invariant if has_list { is_on_track(bytes, done, high, width) or done == count }

    proof if has_list { high_part_is_bounded(bytes, done, high, width) }
    if high > (cell_count - 1) >> width { fail Invalid {} }
    var word = low_bits.peek_at(bytes, high + done * (width + 1)), room = peek_width

    // One load usually holds four numbers. A fixed number of them keeps the branches predictable.
    for step in 0..4 {
      invariant done <= count
        and (done == 0 or flaws[done - 1] == previous)
        and (done > 0 or previous == -1)
      invariant high >= 0 and 0 <= room <= peek_width - step
      invariant low_bits.word_matches(word, bytes, high + done * (width + 1), 0, room)
      invariant if has_list {
        every i in 0..done { flaws[i] == number_in(bytes, i, width) }
      }

      rise = word.trailing_zeros()
      if done == count or rise + 1 + width > room { break }
      proof if has_list { number_is_read(word, bytes, done, high, room, width) }
      room -= rise + 1 + width
      high += rise
      flaw = (high << width) + Int(((word >> 1) >> rise) & low_mask)
      if flaw >= cell_count or flaw <= previous { fail Invalid {} }
      flaws[done] = flaw
      (done, previous, word) = (done + 1, flaw, (word >> (width + 1)) >> rise)
    }

    // If not even one fitted, the word begins with a long run of zeros.
    if room == peek_width {
      proof if has_list { zeros_are_passed(word, bytes, done, high, width) }
      high += peek_width - width
    }
  }
}

pub fn count_size(count: Size) -> Size { max(u64(count).bit_width(), 1).ceil_div(7) }

inline fn numbers_size(count: Count, radius: Radius) -> Size {
  if count == 0 { return 0 }
  width = low_width(count, radius)
  (count * (width + 1) + ((grid.cell_count(radius) - 1) >> width)).ceil_div(8)
}

// The width that makes the list shortest. One more low bit costs a bit for each flaw, and halves
// the zeros in the high parts. So it's the least that leaves at most two zeros for each flaw.
inline fn low_width(count: Size, radius: Radius) -> LowWidth {
  last_cell = grid.cell_count(radius) - 1
  width = max(u64(last_cell).bit_width() - u64(2 * count).bit_width(), 0)
  min(width + Int(last_cell >> width > 2 * count), 32)
}
