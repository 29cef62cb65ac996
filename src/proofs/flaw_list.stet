// Why a list of flaws reads back as it was written.
part of flaw_list

proof fn count_takes_its_size(count: Size) {
  require count < 1 << 35
  claim leb128.encoding(count).size == count_size(count)

  unfold leb128.encoding(count) 5
}

// Where the code of these numbers ends.
spec fn code_end(flaws: [Int], width: LowWidth) -> Int {
  last = flaws.last() else return 0
  mark(last, flaws.size - 1, width) + width + 1
}

proof fn marks_rise(flaws: [Int], i: Int, width: LowWidth) {
  require 0 <= i < flaws.size, flaws[i] >= 0, i == 0 or flaws[i - 1] < flaws[i]
  claim code_end(flaws[..i], width) <= mark(flaws[i], i, width)
}

proof fn numbers_fit(flaws: [Int], radius: Radius) {
  require are_flaws(flaws, radius)

  spec width = low_width(flaws.size, radius)
  claim every i, flaw in flaws {
    mark(flaw, i, width) + width + 1 <= 8 * numbers_size(flaws.size, radius)
  } by {
    prove flaw >> width <= (grid.cell_count(radius) - 1) >> width
    prove (i + 1) * (width + 1) <= flaws.size * (width + 1)
  }
}

// Whether the word has all of the code from the byte `at` on, where the last mark is.
spec fn holds_tail(word: u64, at: Int, flaws: [Int], width: LowWidth) -> Bool {
  at == max(code_end(flaws, width) - width - 1, 0) / 8
    and word >> 41 == 0
    and every position in 8 * at..1 << 64 {
      is_one(flaws, width, position) == has_bit(word, position - 8 * at)
    }
}

proof fn tail_moves_on(before: u64, at: Int, after: u64, flaws: [Int], width: LowWidth) {
  require flaws.size > 0

  spec earlier = flaws[..flaws.size - 1]
  spec position = mark(flaws[earlier.size], earlier.size, width)
  spec field = one_and_low_bits(flaws[earlier.size], width)

  require holds_tail(before, at, earlier, width), 0 <= 8 * at <= position
  require after == (before >> min(8 * (position / 8 - at), 63)) | (field <<% (position % 8))

  claim holds_tail(after, position / 8, flaws, width)

  prove every p in 8 * (position / 8)..1 << 64 {
    is_one(flaws, width, p) == has_bit(after, p - 8 * (position / 8))
  } by {
    shifts_join(before, 8 * (position / 8 - at), field, position % 8, p - 8 * (position / 8))
  }

  shifts_join(before, 8 * (position / 8 - at), field, position % 8, 0)
}

proof fn shifts_join(word: u64, down: Int, field: u64, up: Int, k: Int) {
  require word >> 41 == 0, field >> 33 == 0, down >= 0, 0 <= up < 8, k >= 0

  spec joined = (word >> min(down, 63)) | (field <<% up)
  claim joined >> 41 == 0
  claim has_bit(joined, k) == (has_bit(word, k + down) or has_bit(field, k - up))
}

proof fn tail_is_stored(
  before: [u8],
  after: [u8],
  word: u64,
  at: Int,
  flaws: [Int],
  width: LowWidth,
) {
  require flaws.size > 0, after.size == before.size <= 1 << 56

  spec earlier = flaws[..flaws.size - 1]

  require are_numbers(before, earlier, width), holds_tail(word, at, flaws, width)
  require 8 * at <= mark(flaws[earlier.size], earlier.size, width), has_le64(after, at, word)
  require every i in 0..after.size { at <= i < at + 8 or after[i] == before[i] }

  claim are_numbers(after, flaws, width)

  low_bits.stored_word_matches(word, after, at)
  prove every p in 0..8 * after.size { bit_at(after, p) == Int(is_one(flaws, width, p)) } by {
    if 8 * at <= p < 8 * at + 64 {
      prove Int(has_bit(word, p - 8 * at)) == bit_at(after, p)
    } else {
      prove bit_at(after, p) == bit_at(before, p)
      prove is_one(flaws, width, p) == is_one(earlier, width, p)
    }
  }
}
