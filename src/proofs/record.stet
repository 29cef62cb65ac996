// The lemmas behind the claims on records.
part of record

proof fn sizes_agree(layout: Layout, symmetry: Symmetry, flake: Flake) {
  require layout.radius == flake.radius

  spec flaw_count = wedge.outvoted(flake, symmetry).size
  claim flaw_count <= grid.cell_count(flake.radius)
  claim size_under(symmetry, flake) == layout.size(Summary { symmetry, flaw_count })
}

proof fn only_one_is_cheapest(symmetry: Symmetry, flake: Flake) {
  require is_cheapest(symmetry, flake)
  claim cheapest(flake) == symmetry
  claim record_size(flake)
    == 1
      + wedge.size(symmetry, flake.radius)
      + flaw_list.size(wedge.outvoted(flake, symmetry).size, flake.radius)

  prove is_cheapest(cheapest(flake), flake)
}

proof fn one_more_record(bytes: [u8], start: Int, flakes: [Flake], flake: Flake) {
  require 0 <= start < bytes.size, bytes.size == start + record_size(flake)
  require are_records(bytes[..start], flakes, flake.radius), is_record(bytes[start..], flake)
  decreases flakes.size
  claim are_records(bytes, flakes + [flake], flake.radius)

  if flakes.first() is some(first) {
    spec end = record_size(first)
    one_more_record(bytes[end..], start - end, flakes[1..], flake)
  }
}

proof fn records_share_a_radius(bytes: [u8], flakes: [Flake], radius: Radius) {
  decreases flakes.size
  claim if are_records(bytes, flakes, radius) {
    every flake in flakes { flake.radius == radius }
  }

  if are_records(bytes, flakes, radius) and flakes.first() is some(first) {
    records_share_a_radius(bytes[record_size(first)..], flakes[1..], radius)
  }
}

// What a reader finds where a flake's record starts.
proof fn record_reads_back(bytes: [u8], start: Int, flake: Flake, radius: Radius) {
  spec symmetry = cheapest(flake)
  spec flaws = wedge.outvoted(flake, symmetry)
  spec wedge_end = start + 1 + wedge.size(symmetry, radius)
  claim if starts_record(bytes, start, flake, radius) {
    spec numbers_start = wedge_end + flaw_list.count_size(flaws.size)
    start + record_size(flake) == wedge_end + flaw_list.size(flaws.size, radius)
      and bytes[start] == Int(symmetry)
      and wedge.is_voted(bytes[start + 1..wedge_end], flake, symmetry)
      and appears_at(bytes, leb128.encoding(flaws.size), wedge_end)
      and flaw_list.has_numbers(bytes[numbers_start..], flaws.size, radius)
      and flaw_list.numbers_in(bytes[numbers_start..], flaws.size, radius) == flaws
  }

  if starts_record(bytes, start, flake, radius) {
    spec end = start + record_size(flake)
    unfold is_record(bytes[start..end], flake)
    flaw_list.list_reads_back(bytes, wedge_end, end, flaws, radius)
  }
}

// Whether the bytes from `at` on are the records of the flakes that aren't done.
spec fn has_rest(bytes: [u8], at: Int, flakes: [Flake], done: Int, radius: Radius) -> Bool {
  0 <= at <= bytes.size
    and 0 <= done <= flakes.size
    and are_records(bytes[at..], flakes[done..], radius)
}

proof fn rest_moves_on(bytes: [u8], at: Int, done: Int, radius: Radius) {
  claim every flakes: List<Flake> {
    if has_rest(bytes, at, flakes, done, radius) {
      if at == bytes.size {
        done == flakes.size
      } else {
        done < flakes.size
          and starts_record(bytes, at, flakes[done], radius)
          and has_rest(bytes, at + record_size(flakes[done]), flakes, done + 1, radius)
      }
    }
  }
}
