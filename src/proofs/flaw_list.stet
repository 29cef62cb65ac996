// Why a list of flaws reads back as it was written.
part of flaw_list

proof fn count_takes_its_size(count: Size) {
  require count < 1 << 35
  claim leb128.encoding(count).size == count_size(count)
}

// Where the code of these numbers ends.
spec fn code_end(flaws: [Int], width: LowWidth) -> Int {
  last = flaws.last() else return 0
  mark(last, flaws.size - 1, width) + width + 1
}

proof fn marks_rise(flaws: [Int], i: Int, width: LowWidth) {
  require 0 <= i < flaws.size, flaws[i] >= 0, i == 0 or flaws[i - 1] < flaws[i]
  claim code_end(flaws[..i], width) <= mark(flaws[i], i, width)
}

proof fn numbers_fit(flaws: [Int], radius: Radius) {
  require are_flaws(flaws, radius)

  spec width = low_width(flaws.size, radius)
  claim every i, flaw in flaws {
    mark(flaw, i, width) + width + 1 <= 8 * numbers_size(flaws.size, radius)
  }
}

// Whether the word has all of the code from the byte `at` on, where the last mark is.
spec fn holds_tail(word: u64, at: Int, flaws: [Int], width: LowWidth) -> Bool {
  at == max(code_end(flaws, width) - width - 1, 0) / 8
    and word >> 41 == 0
    and every position in 8 * at..1 << 64 {
      is_one(flaws, width, position) == has_bit(word, position - 8 * at)
    }
}

proof fn tail_moves_on(before: u64, at: Int, after: u64, flaws: [Int], width: LowWidth) {
  require flaws.size > 0

  spec earlier = flaws[..flaws.size - 1]
  spec position = mark(flaws[earlier.size], earlier.size, width)
  spec field = one_and_low_bits(flaws[earlier.size], width)

  require holds_tail(before, at, earlier, width), 0 <= 8 * at <= position
  require after == (before >> min(8 * (position / 8 - at), 63)) | (field <<% (position % 8))

  claim holds_tail(after, position / 8, flaws, width)

  shifts_join(before, 8 * (position / 8 - at), field, position % 8, 0)
}

proof fn shifts_join(word: u64, down: Int, field: u64, up: Int, k: Int) {
  require word >> 41 == 0, field >> 33 == 0, down >= 0, 0 <= up < 8, k >= 0

  spec joined = (word >> min(down, 63)) | (field <<% up)
  claim joined >> 41 == 0
  claim has_bit(joined, k) == (has_bit(word, k + down) or has_bit(field, k - up))
}

proof fn tail_is_stored(
  before: [u8],
  after: [u8],
  word: u64,
  at: Int,
  flaws: [Int],
  width: LowWidth,
) {
  require flaws.size > 0, after.size == before.size <= 1 << 56

  spec earlier = flaws[..flaws.size - 1]

  require are_numbers(before, earlier, width), holds_tail(word, at, flaws, width)
  require 8 * at <= mark(flaws[earlier.size], earlier.size, width), has_le64(after, at, word)
  require every i in 0..after.size { at <= i < at + 8 or after[i] == before[i] }

  claim are_numbers(after, flaws, width)

  low_bits.stored_word_matches(word, after, at)
}

proof fn count_is_spelt(bytes: [u8], start: Int, count: Int) {
  require 0 <= count < 1 << 35
  claim if appears_at(bytes, leb128.encoding(count), start) {
    every i in 0..5 {
      rest = count >> (7 * i)
      if i == 0 or rest > 0 {
        bytes.get(start + i) is some(byte) and byte == rest % 128 + 128 * Int(rest >= 128)
      }
    }
  }
}

// Whether the reader, after some numbers, has passed only zeros on its way to the next.
spec fn is_on_track(bytes: [u8], done: Int, high: Int, width: LowWidth) -> Bool {
  mark_in(bytes, done, width) == next_one(bytes, high + done * (width + 1))
}

proof fn high_part_is_bounded(bytes: [u8], done: Int, high: Int, width: LowWidth) {
  require is_on_track(bytes, done, high, width)
  claim number_in(bytes, done, width) >> width >= high
}

proof fn word_begins_with_zeros(word: u64, bytes: [u8], position: Int, count: Int) {
  require low_bits.word_matches(word, bytes, position, 0, count),
    0 <= count <= word.trailing_zeros()
  require next_one(bytes, position) < 8 * bytes.size
  claim next_one(bytes, position) == next_one(bytes, position + count)

  prove every p in position..position + count { bit_at(bytes, p) == 0 }
}

proof fn zeros_are_passed(word: u64, bytes: [u8], done: Int, high: Int, width: LowWidth) {
  require low_bits.word_matches(word, bytes, high + done * (width + 1), 0, peek_width)
  require word.trailing_zeros() + 1 + width > peek_width
  require is_on_track(bytes, done, high, width), mark_in(bytes, done, width) < 8 * bytes.size
  claim is_on_track(bytes, done, high + peek_width - width, width)

  word_begins_with_zeros(word, bytes, high + done * (width + 1), peek_width - width)
}

proof fn number_is_read(word: u64, bytes: [u8], done: Int, high: Int, room: Int, width: LowWidth) {
  spec rise = word.trailing_zeros()
  spec position = high + done * (width + 1)

  require low_bits.word_matches(word, bytes, position, 0, room),
    rise + 1 + width <= room <= peek_width
  require done >= 0,
    high >= 0,
    is_on_track(bytes, done, high, width),
    mark_in(bytes, done, width) < 8 * bytes.size

  claim number_in(bytes, done, width)
    == ((high + rise) << width) + Int(((word >> 1) >> rise) & ((u64(1) << width) - 1))
  claim is_on_track(bytes, done + 1, high + rise, width)

  word_begins_with_zeros(word, bytes, position, rise)
  prove mark_in(bytes, done, width) == position + rise
  low_bits.field_is_number(word, bytes, position, rise + 1, width)
  prove (word >> 1) >> rise == word >> (rise + 1) by bits
}

// Each number's part of the code is its own.
proof fn code_has_each_number(flaws: [Int], i: Int, width: LowWidth, position: Int) {
  require 0 <= i < flaws.size, flaws[0] >= 0, every k in 1..flaws.size { flaws[k - 1] < flaws[k] }
  require code_end(flaws[..i], width) <= position < code_end(flaws[..i + 1], width)
  decreases flaws.size
  claim is_one(flaws, width, position)
    == has_bit(one_and_low_bits(flaws[i], width), position - mark(flaws[i], i, width))
  claim position < code_end(flaws, width)

  spec earlier = flaws[..flaws.size - 1]
  if i < earlier.size {
    code_has_each_number(earlier, i, width, position)
  } else {
    code_ends(earlier, width, position)
  }
}

proof fn code_ends(flaws: [Int], width: LowWidth, position: Int) {
  require flaws.size == 0 or flaws[0] >= 0, every k in 1..flaws.size { flaws[k - 1] < flaws[k] }
  decreases flaws.size
  claim if is_one(flaws, width, position) { position < code_end(flaws, width) }
  claim flaws.size == 0 or flaws[flaws.size - 1] >= 0

  if flaws.size > 0 {
    spec last = flaws.size - 1
    code_ends(flaws[..last], width, position)
  }
}

proof fn number_reads_back(bytes: [u8], end: Int, flaws: [Int], i: Int, radius: Radius) {
  require are_flaws(flaws, radius), 0 <= i < flaws.size

  spec width = low_width(flaws.size, radius)

  require end == numbers_size(flaws.size, radius),
    end <= bytes.size,
    are_numbers(bytes[..end], flaws, width)
  decreases i

  claim mark_in(bytes, i, width) == mark(flaws[i], i, width)
    and mark(flaws[i], i, width) < 8 * bytes.size
  claim number_in(bytes, i, width) == flaws[i]

  spec start = code_end(flaws[..i], width)
  spec one = mark(flaws[i], i, width)
  spec field = one_and_low_bits(flaws[i], width)
  if i > 0 { number_reads_back(bytes, end, flaws, i - 1, radius) }
  numbers_fit(flaws, radius)
  marks_rise(flaws, i, width)
  prove every p in start..one + width + 1 { bit_at(bytes, p) == Int(has_bit(field, p - one)) } by {
    code_has_each_number(flaws, i, width, p)
  }

  field_reads_back(bytes, start, one, flaws[i], width)
}

proof fn field_reads_back(bytes: [u8], start: Int, one: Int, flaw: Size, width: LowWidth) {
  spec field = one_and_low_bits(flaw, width)

  require start <= one < 8 * bytes.size
  require every p in start..one + width + 1 { bit_at(bytes, p) == Int(has_bit(field, p - one)) }

  claim next_one(bytes, start) == one
  claim (flaw >> width) * (1 << width) + low_bits.number_at(bytes, one + 1, width) == flaw

  prove bit_at(bytes, one) == 1
  low_bits.field_is_number(field, bytes, one, 1, width)
}

// A list is read back whatever comes before it and after it.
pub proof fn list_reads_back(bytes: [u8], start: Int, end: Int, flaws: [Int], radius: Radius) {
  require 0 <= start <= end <= bytes.size, is_list(bytes[start..end], flaws, radius)
  claim are_flaws(flaws, radius) and end == start + size(flaws.size, radius)
  claim appears_at(bytes, leb128.encoding(flaws.size), start)

  spec numbers = bytes[start + count_size(flaws.size)..]
  claim has_numbers(numbers, flaws.size, radius)
    and numbers_in(numbers, flaws.size, radius) == flaws

  count_takes_its_size(flaws.size)
  spec width = low_width(flaws.size, radius)
  prove every i, flaw in flaws {
    mark_in(numbers, i, width) < 8 * numbers.size and number_in(numbers, i, width) == flaw
  } by {
    number_reads_back(numbers, numbers_size(flaws.size, radius), flaws, i, radius)
  }
}
