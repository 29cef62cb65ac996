// Ranks a winter's flakes by the bytes that their flaws take.
//
// Many flakes tie, and then they rank in the archive's order. So each flake is filed under its
// standing as it comes, in about two bytes, and only the standings are ever sorted.
import leb128
import ./flaw_list
import ./grid { Radius }
import ./record { Summary }
import ./symmetry { Symmetry }
import ./wedge

// `flakes` is all that have been added, in the archive's order.
pub type Ranking {
  radius: Radius,
  flake_count: Size = 0,
  ties: Map<Int, Tie>,
  pub readonly flakes: ProofOnly<List<Summary>> = proof_only([]),
}
  claim @flake_count == @flakes.size
  claim @flake_count == @ties.values().sum(tie => tie.filed.size)
  claim every key, tie in @ties { key == tie.standing.key() and tie.is_among(@flakes, @radius) }

// The flakes that share a standing. Each is a LEB128 number, with its symmetry in the low four bits
// and the step from the last flake's number above them.
type Tie {
  standing: Standing,
  last_number: Size = 0,
  members: List<u8> = [],
  filed: ProofOnly<List<Member>> = proof_only([]),
}
  claim @members == encoding(@filed) and @last_number == last_number(@filed)
  claim every i, member in @filed { last_number(@filed[..i]) < member.number }

data Member { number: Size, symmetry: Symmetry }

spec fn last_number(members: [Member]) -> Int {
  if members.is_empty() { 0 } else { members[members.size - 1].number }
}

spec fn encoding(members: [Member]) -> List<u8> {
  last = members.last() else return []
  earlier = members[..members.size - 1]
  encoding(earlier) + leb128.encoding(code(last, last_number(earlier)))
}

spec fn code(member: Member, previous_number: Int) -> Int {
  16 * max(member.number - previous_number, 0) + Int(member.symmetry)
}

// Whether its members are some of these flakes, and each is filed under its own standing.
spec fn Tie.is_among(self, flakes: [Summary], radius: Radius) -> Bool {
  @standing.is_possible(radius) and every member in @filed {
    Row { member, standing: @standing }.is_true_of(flakes, radius)
  }
}

inline fn Tie.add(edit self, member: Member) {
  proved require member.number > @last_number
  claim @filed == old @filed + [member] and @standing == old @standing

  leb128.put(edit @members, u64(16 * (member.number - @last_number) + Int(member.symmetry)))
  @last_number = member.number
  @filed = proof_only(@filed + [member])
}

// All that decides a flake's rank, apart from its number.
data Standing { is_lopsided: Bool, flaw_bytes: Size, copies: Copies, flaw_count: flaw_list.Count }

type Copies = Int where 1 <= it <= 12

fn Standing.of(flake: Summary, radius: Radius) -> Standing {
  Standing {
    is_lopsided: flake.symmetry == :lopsided,
    flaw_bytes: flaw_list.size(flake.flaw_count, radius),
    copies: flake.symmetry.copies(),
    flaw_count: flake.flaw_count,
  }
}

fn Standing.key(self) -> Int { tie_key(@flaw_count, @copies) }

// A standing's other fields follow from these two.
fn tie_key(flaw_count: Size, copies: Copies) -> Int { 16 * flaw_count + copies }

spec fn Standing.is_possible(self, radius: Radius) -> Bool {
  @is_lopsided == (@copies == 1) and @flaw_bytes == flaw_list.size(@flaw_count, radius)
}

// What one row of the ranking shows, after its rank.
data Row { member: Member, standing: Standing }

spec fn Row.is_true_of(self, flakes: [Summary], radius: Radius) -> Bool {
  flakes.get(@member.number - 1) is some(flake)
    and flake.symmetry == @member.symmetry
    and @standing == Standing.of(flake, radius)
}

const copies_by_symmetry: List<Copies> = Symmetry.all.map(symmetry => Copies(symmetry.copies()))

pub fn Ranking.new(radius: Radius) -> Ranking {
  claim result.flakes == []

  Ranking { radius, ties: Map() }
}

// Adds the archive's next flakes.
pub fn Ranking.add(edit self, flakes: [Summary]) {
  claim never panics except [too_many_flakes]
  claim @flakes == old @flakes + flakes

  for i, flake in flakes {
    invariant @flakes == old @flakes + flakes[..i]

    @add_one(flake)
  }
}

inline fn Ranking.add_one(edit self, flake: Summary) {
  claim never panics except [too_many_flakes]
  claim @flakes == old @flakes + [flake]

  radius = @radius
  number = Size.of(@flake_count + 1) else too_many_flakes()
  key = tie_key(flake.flaw_count, copies_by_symmetry[Int(flake.symmetry)])
  prove key == Standing.of(flake, radius).key()
      and Standing.of(flake, radius).is_possible(radius) by {
    cases flake.symmetry
  }

  edit tie = @ties.get_or_insert_by(key, () => Tie { standing: Standing.of(flake, radius) })
  prove tie.standing == Standing.of(flake, radius)
  tie.add(Member { number, symmetry: flake.symmetry })
  @flake_count = number
  @flakes = proof_only(@flakes + [flake])
}

// Each flake takes a byte of memory, so that would run out first.
pub fn too_many_flakes() -> never { panic("a ranking has 2^56 flakes") }

fn in_order(standings: [Standing]) -> List<Standing> {
  claim is_permutation(result, standings)

  // Among flakes with a symmetry, cheaper flaws come first.
  claim every i in 0..result.size {
    every j in i..result.size {
      if not result[j].is_lopsided { result[i].flaw_bytes <= result[j].flaw_bytes }
    }
  }

  // A lopsided flake is stored whole and so has no flaws, but it outranks no symmetric one.
  claim every i in 0..result.size {
    every j in i..result.size {
      if result[i].is_lopsided { result[j].is_lopsided }
    }
  }

  standings.sorted_by(
    standing => (standing.is_lopsided, standing.flaw_bytes, -standing.copies, standing.flaw_count)
  )
}

// The widths of the columns that can outgrow their titles. Bytes never have over ten digits.
data Widths { rank: Size, flake: Size, flaws: Size }

// All that follows a row's two numbers, with room for the longest.
data RowEnd { text: [u8; 64] = [0; 64], size: Size = 0 }

const page_size = 64 * 1024
const longest_row = 128

// Prints a table of the flakes, from the nearest to perfect to the furthest, a page at a time.
pub fn Ranking.print<E>(self, add: fn([u8]) fails E) {
  standings = in_order(@ties.map((_, tie) => tie.standing))
  most_flaws = standings.map(each => if each.is_lopsided { 0 } else { each.flaw_count }).max()
  digits = "{@flake_count}".size
  widths = Widths {
    rank: max(digits, "rank".size),
    flake: max(digits, "flake".size),
    flaws: max("{most_flaws else 0}".size, "flaws".size),
  }

  var page = copy "rank".pad_start(widths.rank).bytes
  page.extend("flake".pad_start(2 + widths.flake))
  page.extend(row_end_text("flaw bytes", "flaws", "wedge bytes", "symmetry", widths))
  var filled = page.size, rank = 0
  page.grow_to(page_size + longest_row, 0)

  for standing in standings {
    tie = @ties.get(standing.key()) else panic("the standing came from there")
    var row_ends = [RowEnd {}; 16], at = 0, number = 0
    while leb128.read(tie.members, edit at) is some(member) {
      number += Int(member / 16)
      rank += 1
      position = Int(member % 16)
      edit row_end = row_ends[position]
      if row_end.size == 0 {
        row_end = RowEnd(standing, Symmetry.all[position], @radius, widths)
      }

      edit row = page[filled..filled + longest_row]
      numbers_width = widths.rank + 2 + widths.flake
      put_number(edit row, rank, widths.rank)
      put_number(edit row[widths.rank..], number, 2 + widths.flake)
      row[numbers_width..numbers_width + 64].copy_from(row_end.text)
      filled += numbers_width + row_end.size
      if filled >= page_size {
        add(page[..filled])
        filled = 0
      }
    }
  }

  add(page[..filled])
}

fn RowEnd.new(standing: Standing, symmetry: Symmetry, radius: Radius, widths: Widths) -> RowEnd {
  text = row_end_text(
    if standing.is_lopsided { "-" } else { "{standing.flaw_bytes}" },
    if standing.is_lopsided { "-" } else { "{standing.flaw_count}" },
    "{wedge.size(symmetry, radius)}",
    symmetry.title,
    widths,
  )

  var row_end = RowEnd { size: text.size }
  row_end.text[..text.size].copy_from(text)
  row_end
}

fn row_end_text(flaw_bytes: Str, flaws: Str, wedge_bytes: Str, title: Str, widths: Widths) -> Text {
  "  {flaw_bytes.pad_start(10)}  {flaws.pad_start(widths.flaws)}"
    + "  {wedge_bytes.pad_start(11)}  {title}\n"
}

const eight_digits = 100_000_000
const eight_spaces: u64 = 0x2020_2020_2020_2020

// Writes a number at the right of a column that's wide enough. It may spoil the next eight bytes.
inline fn put_number(edit out: [u8], number: Int, width: Size) {
  require number >= 1, width >= 1

  if number >= eight_digits or width > 16 { return put_long_number(edit out, number, width) }

  // Each step splits every part of the word in two, by multiplying in place of dividing.
  fours = u64(number / 10_000) | (u64(number % 10_000) << 32)
  hundreds = ((fours *% 10_486) >> 20) & 0x7f_0000_007f
  twos = hundreds | ((fours -% 100 *% hundreds) <<% 16)
  tens = ((twos *% 103) >> 10) & 0x000f_000f_000f_000f
  digits = tens | ((twos -% 10 *% tens) <<% 8)

  // A space becomes '0' with one more bit, which is added from the first digit that isn't zero.
  text = eight_spaces | digits | (u64(0x1010_1010_1010_1010) <<% (digits.trailing_zeros() & 56))
  if width <= 8 {
    out.store_le64(0, text >> (8 * (8 - width)))
  } else {
    out.store_le64(0, eight_spaces)
    out.store_le64(width - 8, text)
  }
}

fn put_long_number(edit out: [u8], number: Int, width: Size) {
  out[..width].copy_from("{number}".pad_start(width))
}
