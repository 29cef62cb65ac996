// Ranks a winter's flakes by the bytes that their flaws take.
//
// Many flakes tie, and then they rank in the archive's order. So each flake is filed under its
// standing as it comes, in about two bytes, and only the standings are ever sorted.
import leb128
import ./flaw_list
import ./grid { Radius }
import ./record { Summary }
import ./symmetry { Symmetry }
import ./wedge

part ranking/table, proofs/ranking

// `flakes` is all that have been added, in the archive's order.
pub type Ranking {
  radius: Radius,
  flake_count: Size = 0,
  ties: Map<Int, Tie>,
  pub readonly flakes: ProofOnly<List<Summary>> = proof_only([]),
}
  claim @flake_count == @flakes.size
  claim @flake_count == @ties.values().sum(tie => tie.filed.size)
  claim every key, tie in @ties { key == tie.standing.key() and tie.is_among(@flakes, @radius) }

// The flakes that share a standing. Each is a LEB128 number, with its symmetry in the low four bits
// and the step from the last flake's number above them.
type Tie {
  standing: Standing,
  last_number: Size = 0,
  members: List<u8> = [],
  filed: ProofOnly<List<Member>> = proof_only([]),
}
  claim @members == encoding(@filed) and @last_number == last_number(@filed)
  claim every i, member in @filed { last_number(@filed[..i]) < member.number }

data Member { number: Size, symmetry: Symmetry }

spec fn last_number(members: [Member]) -> Int {
  if members.is_empty() { 0 } else { members[members.size - 1].number }
}

spec fn encoding(members: [Member]) -> List<u8> {
  last = members.last() else return []
  earlier = members[..members.size - 1]
  encoding(earlier) + leb128.encoding(code(last, last_number(earlier)))
}

spec fn code(member: Member, previous_number: Int) -> Int {
  16 * max(member.number - previous_number, 0) + Int(member.symmetry)
}

// Whether its members are some of these flakes, and each is filed under its own standing.
spec fn Tie.is_among(self, flakes: [Summary], radius: Radius) -> Bool {
  @standing.is_possible(radius) and every member in @filed {
    Row { member, standing: @standing }.is_true_of(flakes, radius)
  }
}

inline fn Tie.add(edit self, member: Member) {
  proved require member.number > @last_number
  claim @filed == old @filed + [member] and @standing == old @standing

  leb128.put(edit @members, u64(16 * (member.number - @last_number) + Int(member.symmetry)))
  @last_number = member.number
  @filed = proof_only(@filed + [member])
}

// All that decides a flake's rank, apart from its number.
data Standing {
  is_lopsided: Bool,
  flaw_bytes: FlawBytes,
  copies: Copies,
  flaw_count: flaw_list.Count,
}

type FlawBytes = Int where 0 <= it < 1_000_000_000_000  // The table has room for twelve digits.
type Copies = Int where 1 <= it <= 12

fn Standing.of(flake: Summary, radius: Radius) -> Standing {
  Standing {
    is_lopsided: flake.symmetry == :lopsided,
    flaw_bytes: flaw_list.size(flake.flaw_count, radius),
    copies: flake.symmetry.copies(),
    flaw_count: flake.flaw_count,
  }
}

fn Standing.key(self) -> Int { tie_key(@flaw_count, @copies) }

// A standing's other fields follow from these two.
fn tie_key(flaw_count: Size, copies: Copies) -> Int { 16 * flaw_count + copies }

spec fn Standing.is_possible(self, radius: Radius) -> Bool {
  @is_lopsided == (@copies == 1) and @flaw_bytes == flaw_list.size(@flaw_count, radius)
}

// What one row of the ranking shows, after its rank.
data Row { member: Member, standing: Standing }

spec fn Row.is_true_of(self, flakes: [Summary], radius: Radius) -> Bool {
  flakes.get(@member.number - 1) is some(flake)
    and flake.symmetry == @member.symmetry
    and @standing == Standing.of(flake, radius)
}

const copies_by_symmetry: List<Copies> = Symmetry.all.map(symmetry => Copies(symmetry.copies()))

pub fn Ranking.new(radius: Radius) -> Ranking {
  claim result.flakes == []

  Ranking { radius, ties: Map() }
}

// Adds the archive's next flakes.
pub fn Ranking.add(edit self, flakes: [Summary]) {
  claim never panics except [too_many_flakes]
  claim @flakes == old @flakes + flakes

  for flake in flakes { @add_one(flake) }
}

inline fn Ranking.add_one(edit self, flake: Summary) {
  claim never panics except [too_many_flakes]
  claim @flakes == old @flakes + [flake]

  radius = @radius
  number = Size.of(@flake_count + 1) else too_many_flakes()
  key = tie_key(flake.flaw_count, copies_by_symmetry[Int(flake.symmetry)])
  prove key == Standing.of(flake, radius).key() and Standing.of(flake, radius).is_possible(radius)

  edit tie = @ties.get_or_insert_by(key, () => Tie { standing: Standing.of(flake, radius) })
  prove tie.standing == Standing.of(flake, radius)
  tie.add(Member { number, symmetry: flake.symmetry })
  @flake_count = number
  @flakes = proof_only(@flakes + [flake])
}

// Each flake takes a byte of memory, so that would run out first.
pub fn too_many_flakes() -> never { panic("a ranking has 2^56 flakes") }

fn in_order(standings: [Standing]) -> List<Standing> {
  claim never panics
  claim is_permutation(result, standings)
  claim every j in 0..result.size {
    every i in 0..j { not result[j].is_before(result[i]) }
  }

  standings.sorted_by(
    standing => (standing.is_lopsided, standing.flaw_bytes, -standing.copies, standing.flaw_count)
  )
}

// Lopsided flakes come last, and otherwise cheaper flaws come first. Then it's the stronger
// symmetry, and then the fewer flaws.
spec fn Standing.is_before(self, other: Standing) -> Bool {
  if @is_lopsided != other.is_lopsided { return other.is_lopsided }
  if @flaw_bytes != other.flaw_bytes { return @flaw_bytes < other.flaw_bytes }
  if @copies != other.copies { @copies > other.copies } else { @flaw_count < other.flaw_count }
}

spec fn Row.is_before(self, other: Row) -> Bool {
  @standing.is_before(other.standing)
    or (@standing == other.standing and @member.number < other.member.number)
}

// Whether each row tells the truth about a flake, and outranks all those after it.
spec fn are_ranked(rows: [Row], flakes: [Summary], radius: Radius) -> Bool {
  (every row in rows { row.is_true_of(flakes, radius) }) and every j in 0..rows.size {
    every i in 0..j { rows[i].is_before(rows[j]) }
  }
}

fn Ranking.standings(self) -> List<Standing> {
  claim never panics
  claim every standing in result {
    @ties.get(standing.key()) is some(tie) and tie.standing == standing
  }

  claim result.sum(standing => @filed_under(standing).size) == @flakes.size
  claim every j in 0..result.size {
    every i in 0..j { result[i].is_before(result[j]) }
  }

  unsorted = @ties.map((_, tie) => tie.standing)
  standings = in_order(unsorted)
  proof each_tie_has_one_standing(self, unsorted)
  standings
}

spec fn Ranking.filed_under(self, standing: Standing) -> List<Member> {
  if @ties.get(standing.key()) is some(tie) { tie.filed } else { [] }
}

// Prints a table of the flakes, from the nearest to perfect to the furthest, a page at a time. The
// archive's first `unlisted` flakes keep their ranks, but their rows are left out.
pub fn Ranking.print<E>(self, unlisted: Size = 0, add: fn([u8]) fails E) {
  claim never panics

  standings = @standings()
  var table = Table(@radius, @flake_count, unlisted, standings)
  @list_rows(standings, edit table, add)
  table.finish(add)
}

inline fn Ranking.list_rows<E>(
  self,
  standings: [Standing],
  edit table: Table,
  add: fn([u8]) fails E,
) {
  proved require standings == @standings() and table.rows == []
  proved require table.flake_count == @flake_count
  claim never panics

  // The table has every flake once, and in order.
  claim if succeeds {
    table.rows.size == @flakes.size and are_ranked(table.rows, @flakes, @radius)
  }

  claim if succeeds {
    every number in 1..=@flakes.size {
      any row in table.rows { row.member.number == number }
    }
  }

  // No flake outranks a symmetric one, unless it's symmetric too and its flaws cost no more.
  claim if succeeds {
    every j in 0..table.rows.size {
      every i in 0..j {
        @flakes.get(table.rows[i].member.number - 1) is some(higher)
          and @flakes.get(table.rows[j].member.number - 1) is some(lower)
          and (lower.symmetry == :lopsided
            or (higher.symmetry != :lopsided
              and flaw_list.size(higher.flaw_count, @radius)
                <= flaw_list.size(lower.flaw_count, @radius)))
      }
    }
  }

  for i, standing in standings {
    invariant are_ranked(table.rows, @flakes, @radius) and table.flake_count == @flake_count
    invariant table.rows.size == standings[..i].sum(done => @filed_under(done).size)
    invariant every row in table.rows {
      i == standings.size or row.standing.is_before(standings[i])
    }

    tie = @ties.get(standing.key()) else panic("the standing came from there")
    spec before = table.rows
    prove standings[..i + 1].sum(done => @filed_under(done).size) <= @flake_count
    tie.list_rows(edit table, add)
    proof one_more_tie(before, table.rows, tie, @flakes, @radius)
  }

  proof no_flake_is_left_out(table.rows, @flakes, @radius)
}

inline fn Tie.list_rows<E>(self, edit table: Table, add: fn([u8]) fails E) {
  proved require table.rows.size + @filed.size <= table.flake_count
  proved require @last_number <= table.flake_count
  claim never panics
  claim table.flake_count == old table.flake_count
  claim if succeeds { table.rows == old table.rows + @rows() }

  var row_ends = [RowEnd {}; 16], at = 0, number: Size = 0
  spec var done = 0
  while at < @members.size {
    invariant 0 <= done <= @filed.size
      and at == encoding(@filed[..done]).size
      and number == last_number(@filed[..done])
    invariant table.rows == old table.rows + @rows()[..done]

    proof member_reads_back(self, done)
    entry = leb128.read(@members, edit at) else panic("a member was filed there")
    number += Int(entry / 16)
    member = Member { number, symmetry: Symmetry.all[Int(entry % 16)] }
    prove member == @filed[done]
    proof if done < @filed.size - 1 { numbers_rise(self, done, @filed.size - 1) }
    table.add_row(Row { member, standing: @standing }, edit row_ends, add)
    spec done += 1
  }

  proof member_reads_back(self, done)
}

spec fn Tie.rows(self) -> List<Row> { @filed.map(member => Row { member, standing: @standing }) }
