// Runs of bits in words and bytes. Claims describe such a run as a part of a list of Bools.
import masks
import cursor/low_bits

// The list goes on with zeros forever.
pub spec fn is_set(bits: [Bool], position: Int) -> Bool {
  0 <= position < bits.size and bits[position]
}

// Whether the word has `count` of the bits from `start` on, and only zeros above them.
pub spec fn spells(word: u64, bits: [Bool], start: Int, count: Int) -> Bool {
  every k in 0..64 { has_bit(word, k) == (k < count and is_set(bits, start + k)) }
}

// Whether the bytes begin with the first `count` bits.
pub spec fn begin_with(bytes: [u8], bits: [Bool], count: Int) -> Bool {
  every i in 0..count { low_bits.bit_at(bytes, i) == Int(is_set(bits, i)) }
}

// The positions of the ones before `end`, in rising order.
pub spec fn ones(bits: [Bool], end: Int) -> List<Int> {
  claim result.size <= max(end, 0)
  claim every one in result { one < end and is_set(bits, one) }

  if end <= 0 { return [] }
  if is_set(bits, end - 1) { ones(bits, end - 1) + [end - 1] } else { ones(bits, end - 1) }
}

// Whether `left` is what remains of the mask, once some of its lowest ones have been taken.
pub spec fn is_rest_of(left: u64, mask: u64) -> Bool {
  every k in left.trailing_zeros()..64 { has_bit(left, k) == has_bit(mask, k) }
}

// Clears the lowest one, and returns its position.
pub inline fn take_lowest(edit left: u64) -> masks.Lane64 {
  require left != 0
  claim result == (old left).trailing_zeros() and has_bit(old left, result)
  claim left.trailing_zeros() > result
  claim every k in 0..64 { has_bit(left, k) == (k > result and has_bit(old left, k)) }

  lowest = left.trailing_zeros()
  left &= left - 1
  lowest
}

pub proof fn none_below_the_lowest(word: u64) {
  claim every k in 0..word.trailing_zeros() { not has_bit(word, k) }
}

// Adds the positions of the word's ones, counting from `start`.
pub inline fn list_ones(
  edit list: List<Size>,
  start: Size,
  word: u64,
  run: ProofOnly<List<Bool>>,
  count: ProofOnly<Int>,
) {
  proved require 0 <= count <= 64 and spells(word, run, start, count) and list == ones(run, start)
  claim list == ones(run, start + count)

  var left = word
  proof none_below_the_lowest(left)
  proof zeros_add_nothing(run, start, start + min(left.trailing_zeros(), count))
  while left != 0 {
    invariant is_rest_of(left, word)
    invariant list == ones(run, start + min(left.trailing_zeros(), count))

    k = take_lowest(edit left)
    list.push(start + k)
    prove list == ones(run, start + k + 1)
    proof none_below_the_lowest(left)
    prove every i in start + k + 1..start + min(left.trailing_zeros(), count) {
      not is_set(run, i)
    } by {
      prove not has_bit(left, i - start)
      prove not has_bit(word, i - start)
    }

    proof zeros_add_nothing(run, start + k + 1, start + min(left.trailing_zeros(), count))
  }
}

// Stores the next 64 bits, at the start of a byte.
pub inline fn store(edit out: [u8], at: Size, word: u64, run: ProofOnly<List<Bool>>) {
  proved require begin_with(out, run, 8 * at) and spells(word, run, 8 * at, 64)
  claim begin_with(out, run, 8 * at + 64)

  out.store_le64(at, word)
  proof low_bits.stored_word_matches(word, out, at)
}

// Writes runs of bits, lowest first. It stores whole words, so it needs room past the end.
pub type Writer { word: u64 = 0, pending: Int = 0, at: Int = 0 }

// Whether it has put just the first `count` bits in `out`.
pub spec fn Writer.has_written(self, out: [u8], bits: [Bool], count: Int) -> Bool {
  @at >= 0
    and 0 <= @pending < 8
    and count == 8 * @at + @pending
    and spells(@word, bits, 8 * @at, @pending)
    and begin_with(out, bits, count)
}

pub fn Writer.new() -> Writer {
  claim result.word == 0 and result.pending == 0 and result.at == 0

  Writer {}
}

pub inline fn Writer.put(
  edit self,
  edit out: [u8],
  value: u64,
  width: Int,
  run: ProofOnly<List<Bool>>,
) {
  spec start = old (8 * @at + @pending)
  proved require @has_written(out, run, start)
    and 0 <= width <= 56
    and spells(value, run, start, width)
  claim @has_written(out, run, start + width) and out.size == (old out).size

  spec (before, first) = (out, @at)
  proof runs_join(@word, @pending, value, width, run, 8 * first)
  @word |= value <<% @pending
  @pending += width
  spec (whole, count) = (@word, @pending)
  low_bits.flush_bytes(edit out, edit @at, edit @word, edit @pending)
  proof low_bits.same_bytes_match(whole, out, first)
  proof run_shifts(whole, run, 8 * first, count, 8 * (count / 8))
  prove every i in 0..start + width { low_bits.bit_at(out, i) == Int(is_set(run, i)) } by {
    if i < 8 * first {
      prove out[i / 8] == before[i / 8]
    } else {
      prove has_bit(whole, i - 8 * first) == is_set(run, i)
    }
  }
}

pub proof fn runs_join(
  low: u64,
  low_count: Int,
  high: u64,
  high_count: Int,
  bits: [Bool],
  start: Int,
) {
  require 0 <= low_count < 64, high_count >= 0
  require spells(low, bits, start, low_count), spells(high, bits, start + low_count, high_count)
  claim spells(low | (high <<% low_count), bits, start, low_count + high_count)
}

proof fn run_shifts(word: u64, bits: [Bool], start: Int, count: Int, shift: Int) {
  require 0 <= shift < 64, count <= 64, spells(word, bits, start, count)
  claim spells(word >> shift, bits, start + shift, count - shift)
}

pub proof fn zeros_add_nothing(bits: [Bool], start: Int, end: Int) {
  require start <= end, every i in start..end { not is_set(bits, i) }
  claim ones(bits, end) == ones(bits, start)
}

pub proof fn ones_are_exact(bits: [Bool], end: Int) {
  spec list = ones(bits, end)
  claim every i in 0..end { list.count_of(i) == Int(is_set(bits, i)) }
  claim every i in 1..list.size { list[i - 1] < list[i] }

  if end > 0 { ones_are_exact(bits, end - 1) }
}

pub proof fn ones_are_counted(word: u64, bits: [Bool], start: Int, count: Int) {
  require start >= 0, 0 <= count <= 64, spells(word, bits, start, count)
  decreases count
  claim ones(bits, start + count).size == ones(bits, start).size + word.count_ones()

  if count > 0 {
    ones_are_counted(word >> 1, bits, start + 1, count - 1)
    prove word.count_ones() == (word >> 1).count_ones() + Int(has_bit(word, 0)) by bits
  }
}

pub proof fn empty_run_adds_nothing(bits: [Bool], start: Int, count: Int) {
  require 0 <= count <= 64, spells(0, bits, start, count)
  claim ones(bits, start + count) == ones(bits, start)
}

pub proof fn run_reads_back(word: u64, bytes: [u8], bits: [Bool], start: Int, count: Int) {
  require start >= 0, 0 <= count < 64, start + count <= bits.size
  require spells(word, bits, start, count), begin_with(bytes, bits, bits.size)
  claim low_bits.number_at(bytes, start, count) == word

  low_bits.field_is_number(word, bytes, start, 0, count)
}
