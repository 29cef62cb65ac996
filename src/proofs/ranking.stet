// Why the ranking has every flake once, and in order.
part of ranking

proof fn each_tie_has_one_standing(ranking: Ranking, standings: [Standing]) {
  spec ties = ranking.ties.entry_list()

  require standings == ties.map(entry => entry.value.standing)

  claim standings.all_distinct(standing => standing.key())
  claim every standing in standings {
    ranking.ties.get(standing.key()) is some(tie) and tie.standing == standing
  }

  claim standings.sum(standing => ranking.filed_under(standing).size) == ranking.flakes.size

  prove every entry in ties {
    ranking.filed_under(entry.value.standing) == entry.value.filed
  }
}

proof fn encoding_grows(members: [Member], count: Int) {
  require 0 <= count <= members.size
  decreases members.size
  claim encoding(members[..count]).is_prefix_of(encoding(members))

  if count < members.size { encoding_grows(members[..members.size - 1], count) }
}

proof fn member_reads_back(tie: Tie, done: Int) {
  require 0 <= done <= tie.filed.size

  spec at = encoding(tie.filed[..done]).size
  claim at <= tie.members.size and (at == tie.members.size) == (done == tie.filed.size)
  claim if done < tie.filed.size {
    leb128.end(tie.members[at..], 0) == encoding(tie.filed[..done + 1]).size - at
      and leb128.end(tie.members[at..], 0) > 0
      and leb128.first(tie.members[at..]) == code(tie.filed[done], last_number(tie.filed[..done]))
  }

  if done < tie.filed.size { encoding_grows(tie.filed, done + 1) }
}

proof fn numbers_rise(tie: Tie, i: Int, j: Int) {
  require 0 <= i < j < tie.filed.size
  claim tie.filed[i].number < tie.filed[j].number

  if i < j - 1 { numbers_rise(tie, i, j - 1) }
}

proof fn one_more_tie(before: [Row], after: [Row], tie: Tie, flakes: [Summary], radius: Radius) {
  require are_ranked(before, flakes, radius),
    tie.is_among(flakes, radius),
    after == before + tie.rows()
  require every row in before { row.standing.is_before(tie.standing) }
  claim are_ranked(after, flakes, radius)
  claim every row in after {
    row.standing == tie.standing or row.standing.is_before(tie.standing)
  }

  prove every j in 0..after.size {
    every i in 0..j { after[i].is_before(after[j]) }
  } by {
    if i >= before.size { numbers_rise(tie, i - before.size, j - before.size) }
  }
}

// No row outranks another for the same flake, so as many rows as flakes must have them all.
proof fn no_flake_is_left_out(rows: [Row], flakes: [Summary], radius: Radius) {
  require are_ranked(rows, flakes, radius), rows.size == flakes.size
  claim every number in 1..=flakes.size {
    any row in rows { row.member.number == number }
  }

  pigeonhole_in_range(rows, row => row.member.number, 1, flakes.size + 1)
}

proof fn digits_grow(less: Int, more: Int) {
  require 0 <= less <= more
  decreases more
  claim digit_count(less) <= digit_count(more)

  if less >= 10 { digits_grow(less / 10, more / 10) }
}

proof fn digits_are_characters(number: Int) {
  require number >= 0
  claim "{number}".char_count() == digit_count(number)

  if number >= 10 { digits_are_characters(number / 10) }
}

proof fn has_few_digits(number: Int, limit: Int) {
  require limit >= 1, 0 <= number < Int(10).power(limit)
  decreases limit
  claim is_short("{number}", limit)

  if number >= 10 { has_few_digits(number / 10, limit - 1) }
}
