// Lays out the ranking's rows as text, a page at a time.
part of ranking

// The widths of the columns that can outgrow their titles. Bytes never have over ten digits.
data Widths { rank: NumberWidth, flake: NumberWidth, flaws: CountWidth }

type NumberWidth = Int where 4 <= it <= 20
type CountWidth = Int where 5 <= it <= 11

// All that follows a row's two numbers, with room for the longest.
data RowEnd { text: [u8; 64] = [0; 64], size: RowEndSize = 0 }

type RowEndSize = Int where 0 <= it <= 64

const page_size = 64 * 1024
const longest_row = 128

// `rows` is all that have been added. A row's rank is its position there, counting from 1.
type Table {
  radius: Radius,
  widths: Widths,
  page: List<u8>,
  filled: Size,
  flake_count: Size,
  unlisted: Size,  // flakes up to this number take a rank, but aren't shown
  row_count: Size = 0,
  rows: ProofOnly<List<Row>> = proof_only([]),
}
  claim @row_count == @rows.size and @filled < page_size and @page.size == page_size + longest_row
  claim digit_count(@flake_count) <= min(@widths.rank, @widths.flake)

spec fn digit_count(number: Int) -> Int { "{number}".size }

fn Table.new(radius: Radius, flake_count: Size, unlisted: Size, standings: [Standing]) -> Table {
  claim never panics
  claim result.rows == [] and result.flake_count == flake_count

  most_flaws = standings.map(each => if each.is_lopsided { 0 } else { each.flaw_count }).max()
  digits = "{flake_count}".size
  proof has_few_digits(most_flaws else 0, 11)
  widths = Widths {
    rank: max(digits, "rank".size),
    flake: max(digits, "flake".size),
    flaws: max("{most_flaws else 0}".size, "flaws".size),
  }

  var page = copy "rank".pad_start(widths.rank).bytes
  page.extend("flake".pad_start(2 + widths.flake))
  page.extend(row_end_text("flaw bytes", "flaws", "wedge bytes", "symmetry", widths))
  filled = page.size
  page.grow_to(page_size + longest_row, 0)
  Table { radius, widths, page, filled, flake_count, unlisted }
}

// The rows of one standing share `row_ends`, which has one for each symmetry that's been seen.
inline fn Table.add_row<E>(
  edit self,
  row: Row,
  edit row_ends: [RowEnd; 16],
  add: fn([u8]) fails E,
) {
  proved require @row_count < @flake_count and 1 <= row.member.number <= @flake_count
  claim never panics
  claim @rows == old @rows + [row] and @flake_count == old @flake_count

  proof digits_grow(@row_count + 1, @flake_count)
  proof digits_grow(row.member.number, @flake_count)
  @row_count += 1
  @rows = proof_only(@rows + [row])
  if row.member.number <= @unlisted { return }

  edit row_end = row_ends[Int(row.member.symmetry)]
  if row_end.size == 0 {
    row_end = RowEnd(row.standing, row.member.symmetry, @radius, @widths)
  }

  edit line = @page[@filled..@filled + longest_row]
  numbers_width = @widths.rank + 2 + @widths.flake
  put_number(edit line, @row_count, @widths.rank)
  put_number(edit line[@widths.rank..], row.member.number, 2 + @widths.flake)
  line[numbers_width..numbers_width + 64].copy_from(row_end.text)
  end = @filled + numbers_width + row_end.size
  @filled = if end < page_size { end } else { 0 }
  if end >= page_size { add(@page[..end]) }
}

fn Table.finish<E>(self, add: fn([u8]) fails E) { add(@page[..@filled]) }

fn RowEnd.new(standing: Standing, symmetry: Symmetry, radius: Radius, widths: Widths) -> RowEnd {
  claim never panics

  proof has_few_digits(standing.flaw_bytes, 12)
  proof has_few_digits(standing.flaw_count, 11)
  proof has_few_digits(wedge.size(symmetry, radius), 11)
  text = row_end_text(
    if standing.is_lopsided { "-" } else { "{standing.flaw_bytes}" },
    if standing.is_lopsided { "-" } else { "{standing.flaw_count}" },
    "{wedge.size(symmetry, radius)}",
    symmetry.title,
    widths,
  )

  var row_end = RowEnd { size: text.size }
  row_end.text[..text.size].copy_from(text)
  row_end
}

// Whether the text has at most this many bytes, and a character in each.
spec fn is_short(text: [u8], limit: Int) -> Bool {
  text.size <= limit and text.char_count() == text.size
}

fn row_end_text(flaw_bytes: Str, flaws: Str, wedge_bytes: Str, title: Str, widths: Widths) -> Text {
  proved require is_short(flaw_bytes, 12) and is_short(flaws, 11) and is_short(wedge_bytes, 11)
  claim result.size <= 43 + title.size

  "  {flaw_bytes.pad_start(10)}  {flaws.pad_start(widths.flaws)}"
    + "  {wedge_bytes.pad_start(11)}  {title}\n"
}

const eight_digits = 100_000_000
const eight_spaces: u64 = 0x2020_2020_2020_2020

// Writes a number at the right of a column that's wide enough. It may spoil the next eight bytes.
inline fn put_number(edit out: [u8], number: Int, width: Size) {
  require number >= 1, width >= 1
  proved require digit_count(number) <= width and width + 8 <= out.size
  claim never panics

  if number >= eight_digits or width > 16 { return put_long_number(edit out, number, width) }

  // Each step splits every part of the word in two, by multiplying in place of dividing.
  fours = u64(number / 10_000) | (u64(number % 10_000) << 32)
  hundreds = ((fours *% 10_486) >> 20) & 0x7f_0000_007f
  twos = hundreds | ((fours -% 100 *% hundreds) <<% 16)
  tens = ((twos *% 103) >> 10) & 0x000f_000f_000f_000f
  digits = tens | ((twos -% 10 *% tens) <<% 8)

  // A space becomes '0' with one more bit, which is added from the first digit that isn't zero.
  text = eight_spaces | digits | (u64(0x1010_1010_1010_1010) <<% (digits.trailing_zeros() & 56))
  if width <= 8 {
    out.store_le64(0, text >> (8 * (8 - width)))
  } else {
    out.store_le64(0, eight_spaces)
    out.store_le64(width - 8, text)
  }
}

fn put_long_number(edit out: [u8], number: Int, width: Size) {
  proved require number >= 1 and digit_count(number) <= width <= out.size
  claim never panics

  proof digits_are_characters(number)
  out[..width].copy_from("{number}".pad_start(width))
}
