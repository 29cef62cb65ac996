// Ranks a winter's flakes by the bytes that their flaws take.
//
// Many flakes tie, and then they rank in the archive's order. So each flake is filed under its
// standing as it comes, in about two bytes, and only the standings are ever sorted.
import leb128
import ./flaw_list
import ./grid { Radius }
import ./record { Summary }
import ./symmetry { Symmetry }
import ./wedge

pub type Ranking { radius: Radius, flake_count: Size = 0, ties: Map<Int, Tie> }

// The flakes that share a standing. Each is a LEB128 number, with its symmetry in the low four bits
// and the step from the last flake's number above them.
type Tie { standing: Standing, last_number: Size = 0, members: List<u8> = [] }

// All that decides a flake's rank, apart from its number.
data Standing { is_lopsided: Bool, flaw_bytes: Size, copies: Int, flaw_count: Size }

fn Standing.key(self) -> Int { tie_key(@flaw_count, @copies) }

// A standing's other fields follow from these two.
fn tie_key(flaw_count: Size, copies: Int) -> Int { 16 * flaw_count + copies }

const copies_by_symmetry = Symmetry.all.map(symmetry => symmetry.copies())

pub fn Ranking.new(radius: Radius) -> Ranking { Ranking { radius, ties: Map() } }

// Adds the archive's next flakes.
pub fn Ranking.add(edit self, flakes: [Summary]) {
  radius = @radius
  for flake in flakes {
    copies = copies_by_symmetry[Int(flake.symmetry)]
    edit tie = @ties.get_or_insert_by(tie_key(flake.flaw_count, copies), () => Tie {
      standing: Standing {
        is_lopsided: flake.symmetry == :lopsided,
        flaw_bytes: flaw_list.size(flake.flaw_count, radius),
        copies,
        flaw_count: flake.flaw_count,
      },
    })

    @flake_count += 1
    leb128.put(edit tie.members, u64(16 * (@flake_count - tie.last_number) + Int(flake.symmetry)))
    tie.last_number = @flake_count
  }
}

fn in_order(standings: [Standing]) -> List<Standing> {
  claim is_permutation(result, standings)

  // Among flakes with a symmetry, cheaper flaws come first.
  claim every i in 0..result.size {
    every j in i..result.size {
      if not result[j].is_lopsided { result[i].flaw_bytes <= result[j].flaw_bytes }
    }
  }

  // A lopsided flake is stored whole and so has no flaws, but it outranks no symmetric one.
  claim every i in 0..result.size {
    every j in i..result.size {
      if result[i].is_lopsided { result[j].is_lopsided }
    }
  }

  standings.sorted_by(
    standing => (standing.is_lopsided, standing.flaw_bytes, -standing.copies, standing.flaw_count)
  )
}

// The widths of the columns that can outgrow their titles. Bytes never have over ten digits.
data Widths { rank: Size, flake: Size, flaws: Size }

// All that follows a row's two numbers, with room for the longest.
data RowEnd { text: [u8; 64] = [0; 64], size: Size = 0 }

const page_size = 64 * 1024
const longest_row = 128

// Prints a table of the flakes, from the nearest to perfect to the furthest, a page at a time.
pub fn Ranking.print<E>(self, add: fn([u8]) fails E) {
  standings = in_order(@ties.map((_, tie) => tie.standing))
  most_flaws = standings.map(each => if each.is_lopsided { 0 } else { each.flaw_count }).max()
  digits = "{@flake_count}".size
  widths = Widths {
    rank: max(digits, "rank".size),
    flake: max(digits, "flake".size),
    flaws: max("{most_flaws else 0}".size, "flaws".size),
  }

  var page = copy "rank".pad_start(widths.rank).bytes
  page.extend("flake".pad_start(2 + widths.flake))
  page.extend(row_end_text("flaw bytes", "flaws", "wedge bytes", "symmetry", widths))
  var filled = page.size, rank = 0
  page.grow_to(page_size + longest_row, 0)

  for standing in standings {
    tie = @ties.get(standing.key()) else panic("the standing came from there")
    var row_ends = [RowEnd {}; 16], at = 0, number = 0
    while leb128.read(tie.members, edit at) is some(member) {
      number += Int(member / 16)
      rank += 1
      position = Int(member % 16)
      edit row_end = row_ends[position]
      if row_end.size == 0 {
        row_end = RowEnd(standing, Symmetry.all[position], @radius, widths)
      }

      edit row = page[filled..filled + longest_row]
      numbers_width = widths.rank + 2 + widths.flake
      put_number(edit row, rank, widths.rank)
      put_number(edit row[widths.rank..], number, 2 + widths.flake)
      row[numbers_width..numbers_width + 64].copy_from(row_end.text)
      filled += numbers_width + row_end.size
      if filled >= page_size {
        add(page[..filled])
        filled = 0
      }
    }
  }

  add(page[..filled])
}

fn RowEnd.new(standing: Standing, symmetry: Symmetry, radius: Radius, widths: Widths) -> RowEnd {
  text = row_end_text(
    if standing.is_lopsided { "-" } else { "{standing.flaw_bytes}" },
    if standing.is_lopsided { "-" } else { "{standing.flaw_count}" },
    "{wedge.size(symmetry, radius)}",
    symmetry.title,
    widths,
  )

  var row_end = RowEnd { size: text.size }
  row_end.text[..text.size].copy_from(text)
  row_end
}

fn row_end_text(flaw_bytes: Str, flaws: Str, wedge_bytes: Str, title: Str, widths: Widths) -> Text {
  "  {flaw_bytes.pad_start(10)}  {flaws.pad_start(widths.flaws)}"
    + "  {wedge_bytes.pad_start(11)}  {title}\n"
}

const eight_digits = 100_000_000
const eight_spaces: u64 = 0x2020_2020_2020_2020

// Writes a number at the right of a column that's wide enough. It may spoil the next eight bytes.
inline fn put_number(edit out: [u8], number: Int, width: Size) {
  require number >= 1, width >= 1

  if number >= eight_digits or width > 16 { return put_long_number(edit out, number, width) }

  // Each step splits every part of the word in two, by multiplying in place of dividing.
  fours = u64(number / 10_000) | (u64(number % 10_000) << 32)
  hundreds = ((fours *% 10_486) >> 20) & 0x7f_0000_007f
  twos = hundreds | ((fours -% 100 *% hundreds) <<% 16)
  tens = ((twos *% 103) >> 10) & 0x000f_000f_000f_000f
  digits = tens | ((twos -% 10 *% tens) <<% 8)

  // A space becomes '0' with one more bit, which is added from the first digit that isn't zero.
  text = eight_spaces | digits | (u64(0x1010_1010_1010_1010) <<% (digits.trailing_zeros() & 56))
  if width <= 8 {
    out.store_le64(0, text >> (8 * (8 - width)))
  } else {
    out.store_le64(0, eight_spaces)
    out.store_le64(width - 8, text)
  }
}

fn put_long_number(edit out: [u8], number: Int, width: Size) {
  out[..width].copy_from("{number}".pad_start(width))
}
