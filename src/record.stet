// One flake as it's stored, and the choice of the symmetry that stores it smallest.
//
//   1 byte    the symmetry's position in its table
//   the wedge, whose size follows from the symmetry and the radius (wedge.stet)
//   the flaws (flaw_list.stet)
import leb128
import ./flake { Flake }
import ./flaw_list { Invalid }
import ./grid { Radius }
import ./symmetry { Symmetry }
import ./wedge { Folded, Survey }

part proofs/record

// What the ranking needs to know of a flake.
pub data Summary { symmetry: Symmetry, flaw_count: flaw_list.Count }

pub fn Summary.of(folded: Folded) -> Summary {
  Summary { symmetry: folded.symmetry, flaw_count: folded.flaws.size }
}

// How many bytes the flake's record would take under this symmetry.
pub spec fn size_under(symmetry: Symmetry, flake: Flake) -> Int {
  opaque
  1
    + wedge.size(symmetry, flake.radius)
    + flaw_list.size(wedge.outvoted(flake, symmetry).size, flake.radius)
}

// Whether no symmetry stores the flake smaller, and no stronger one stores it as small.
pub spec fn is_cheapest(symmetry: Symmetry, flake: Flake) -> Bool {
  every other: Symmetry {
    if Int(other) < Int(symmetry) {
      size_under(symmetry, flake) < size_under(other, flake)
    } else {
      size_under(symmetry, flake) <= size_under(other, flake)
    }
  }
}

pub spec fn cheapest(flake: Flake) -> Symmetry {
  opaque

  Symmetry.all.first_where(symmetry => is_cheapest(symmetry, flake)) else :lopsided
}

// Folds a flake by whichever symmetry gives the smallest record, into the lists that `folded` has.
pub simd fn Layout.compress(self, flake: Flake, survey: Survey, edit folded: Folded) {
  proved require survey.describes(flake) and flake.radius == @radius
  claim never panics
  claim folded.is_fold_of(flake) and is_cheapest(folded.symmetry, flake)

  // With six mirrors, each mixed orbit has a flaw. If there are few, that's worth trying first.
  is_folded = @six_mirrors_must_win(survey.mixed_count)
  if is_folded {
    folded.refill(flake, survey, :full)
    if @six_mirrors_must_win(folded.flaws.size) {
      prove every other: Symmetry { size_under(:full, flake) <= size_under(other, flake) } by {
        sizes_agree(self, :full, flake)
        sizes_agree(self, other, flake)
      }

      return
    }
  }

  flaw_counts = wedge.count_flaws(flake, survey)
  best = @cheapest_symmetry(flaw_counts)
  prove every other: Symmetry {
    size_under(other, flake) == @size_at(Int(other), flaw_counts)
  } by {
    sizes_agree(self, other, flake)
  }

  if not is_folded or best != :full { folded.refill(flake, survey, best) }
}

// Whether six mirrors with this many flaws take no more than any other symmetry would with none.
inline fn Layout.six_mirrors_must_win(self, flaw_count: flaw_list.Count) -> Bool {
  claim every other: Symmetry {
    every count in 0..=grid.cell_count(@radius) {
      if result and other != :full {
        @size(Summary { symmetry: :full, flaw_count })
          <= @size(Summary { symmetry: other, flaw_count: count })
      }
    }
  }

  var least_rival = @wedge_sizes[1]
  for position in 2..16 { least_rival = min(least_rival, @wedge_sizes[position]) }

  // A record has a byte for its symmetry, and at least one for its flaws.
  @size(Summary { symmetry: :full, flaw_count }) <= 2 + Int(least_rival)
}

// A tie goes to the stronger symmetry, which is the earlier one.
inline fn Layout.cheapest_symmetry(self, flaw_counts: [Int; 16]) -> Symmetry {
  require every i in 0..16 { 0 <= flaw_counts[i] <= grid.cell_count(@radius) }

  claim every other: Symmetry {
    @size_at(Int(result), flaw_counts) <= @size_at(Int(other), flaw_counts)
  }

  claim every earlier in 0..Int(result) {
    @size_at(Int(result), flaw_counts) < @size_at(earlier, flaw_counts)
  }

  var best = 0, best_size = @size_at(0, flaw_counts)
  for position in 1..16 {
    invariant 0 <= best < 16 and best_size == @size_at(best, flaw_counts)
    invariant every earlier in 0..position { best_size <= @size_at(earlier, flaw_counts) }
    invariant every earlier in 0..best { best_size < @size_at(earlier, flaw_counts) }

    // Usually the wedge alone is too large.
    if @wedge_sizes[position] >= best_size { continue }
    size = @size_at(position, flaw_counts)
    if size < best_size { (best, best_size) = (position, size) }
  }

  Symmetry.all[best]
}

// The size of a flake's record under the symmetry at this position in the table.
inline fn Layout.size_at(self, position: Size, flaw_counts: [Int; 16]) -> Size {
  require position < 16 and 0 <= flaw_counts[position] <= grid.cell_count(@radius)
  claim never panics

  @size(Summary { symmetry: Symmetry.all[position], flaw_count: flaw_counts[position] })
}

// Whether the bytes are this flake's record, under its cheapest symmetry, and nothing more.
spec fn is_record(record: [u8], flake: Flake) -> Bool {
  opaque

  symmetry = cheapest(flake)
  wedge_end = 1 + wedge.size(symmetry, flake.radius)
  record.size >= wedge_end
    and record[0] == Int(symmetry)
    and wedge.is_voted(record[1..wedge_end], flake, symmetry)
    and flaw_list.is_list(record[wedge_end..], wedge.outvoted(flake, symmetry), flake.radius)
}

// Whether the bytes are the records of these flakes, in order, and nothing more.
pub spec fn are_records(bytes: [u8], flakes: [Flake], radius: Radius) -> Bool {
  decreases flakes.size

  first = flakes.first() else return bytes.is_empty()
  end = record_size(first)
  first.radius == radius
    and 0 < end <= bytes.size
    and is_record(bytes[..end], first)
    and are_records(bytes[end..], flakes[1..], radius)
}

pub spec fn record_size(flake: Flake) -> Int { size_under(cheapest(flake), flake) }

pub spec fn summary_of(flake: Flake) -> Summary {
  Summary { symmetry: cheapest(flake), flaw_count: wedge.outvoted(flake, cheapest(flake)).size }
}

pub fn write(edit out: List<u8>, folded: Folded, radius: Radius) {
  proved require flaw_list.are_flaws(folded.flaws, radius)
  proved require folded.wedge.size == wedge.size(folded.symmetry, radius)
  spec start = (old out).size
  spec wedge_end = start + 1 + wedge.size(folded.symmetry, radius)
  claim never panics

  // The size that the choice of symmetry and the ranking go by is the size that's written.
  claim out.size == wedge_end + flaw_list.size(folded.flaws.size, radius)
  claim out[..start] == old out and out[start] == Int(folded.symmetry)
  claim out[start + 1..wedge_end] == folded.wedge
  claim flaw_list.is_list(out[wedge_end..], folded.flaws, radius)

  out.push(u8(Int(folded.symmetry)))
  out.extend(folded.wedge)
  flaw_list.write(edit out, folded.flaws, radius)
}

// Packs flakes one after another, and reuses its lists for each.
pub type Packer {
  layout: Layout,
  pub readonly records: List<u8>,
  pub readonly summaries: List<Summary>,
  pub readonly flakes: ProofOnly<List<Flake>> = proof_only([]),
  survey: Survey,
  folded: Folded,
}
  claim are_records(@records, @flakes, @layout.radius)
  claim @summaries == @flakes.map(flake => summary_of(flake))

// Makes room for about this many flakes.
pub inline fn Packer.new(radius: Radius, count: Size) -> Packer {
  claim result.layout.radius == radius and result.flakes == []

  layout = Layout(radius)
  var records = List<u8>(), summaries = List<Summary>()
  summaries.reserve_exact(count)

  // Most records are under three times the smallest that there can be.
  records.reserve_exact(3 * count * layout.size(Summary { symmetry: :full, flaw_count: 0 }))
  Packer { layout, records, summaries, survey: Survey.empty(), folded: Folded.empty() }
}

pub inline fn Packer.add(edit self, flake: Flake) {
  require flake.radius == @layout.radius
  claim never panics
  claim @flakes == old @flakes + [flake] and @layout.radius == old @layout.radius

  spec before = @records
  @survey.refill(flake)
  @layout.compress(flake, @survey, edit @folded)
  proof only_one_is_cheapest(@folded.symmetry, flake)
  write(edit @records, @folded, @layout.radius)
  prove is_record(@records[before.size..], flake)

  proof one_more_record(@records, before.size, @flakes, flake)
  @summaries.push(Summary.of(@folded))
  @flakes = proof_only(@flakes + [flake])
}

pub inline fn Packer.finish(take self) -> (List<u8>, List<Summary>) {
  claim result.0 == @records and result.1 == @summaries

  Packer { records, summaries, .. } = take self
  (records, summaries)
}

// What the records of one archive have in common.
pub type Layout { pub readonly radius: Radius, wedge_sizes: [u32; 16] }
  claim every i in 0..16 { @wedge_sizes[i] == wedge.size(Symmetry.all[i], @radius) }

pub fn Layout.new(radius: Radius) -> Layout {
  claim result.radius == radius

  var wedge_sizes = [u32(0); 16]
  for position, symmetry in Symmetry.all {
    wedge_sizes[position] = u32(wedge.size(symmetry, radius))
  }

  Layout { radius, wedge_sizes }
}

// Where a record's parts are, in the bytes that it was found in.
data Outline { start: Size, symmetry: Symmetry, flaws: flaw_list.Extent }

fn Outline.summary(self) -> Summary { Summary { symmetry: @symmetry, flaw_count: @flaws.count } }

// Whether its parts follow each other from `start` on, within the bytes.
spec fn Outline.fits(self, bytes: [u8], start: Int, layout: Layout) -> Bool {
  @start == start
    and @flaws.count <= grid.cell_count(layout.radius)
    and @flaws.numbers_start
      == start + 1 + wedge.size(@symmetry, layout.radius) + flaw_list.count_size(@flaws.count)
    and @flaws.end == start + layout.size(@summary())
    and @flaws.numbers_start <= @flaws.end <= bytes.size
}

spec fn starts_record(bytes: [u8], start: Int, flake: Flake, radius: Radius) -> Bool {
  end = start + record_size(flake)
  flake.radius == radius and 0 <= start < end <= bytes.size and is_record(bytes[start..end], flake)
}

// Returns none unless the bytes hold the whole record.
inline fn Layout.outline(self, bytes: [u8], start: Size) -> Outline? fails Invalid {
  claim never panics
  claim if succeeds and result is some(found) { found.fits(bytes, start, self) }
  claim every flake: Flake {
    if starts_record(bytes, start, flake, @radius) {
      succeeds and result is some(found) and found.summary() == summary_of(flake)
    }
  } by {
    record_reads_back(bytes, start, flake, @radius)
  }

  symmetry = Symmetry.all.get(try bytes.get(start)) else fail Invalid {}
  flaws = try flaw_list.extent(bytes, start + 1 + @wedge_sizes[Int(symmetry)], @radius)
  if flaws.end > bytes.size { return none }
  Outline { start, symmetry, flaws }
}

// Returns the number of whole records that the bytes begin with, and their size. It's quick, since
// it doesn't read their flaws.
pub simd fn Layout.measure(self, bytes: [u8]) -> (Size, Size) fails Invalid {
  claim never panics
  claim if succeeds { result.0 <= result.1 <= bytes.size }

  var count: Size = 0, at: Size = 0
  while @outline(bytes, at) is some(outline) { (count, at) = (count + 1, outline.flaws.end) }
  (count, at)
}

// Reads the record at `start`, and leaves its flaws at the front of `flaws`.
inline fn Layout.read(self, bytes: [u8], start: Size, edit flaws: List<Size>) -> Outline
    fails Invalid {
  claim never panics
  claim if succeeds {
    result.fits(bytes, start, self)
      and result.flaws.count <= flaws.size
      and every flaw in flaws[..result.flaws.count] { flaw < grid.cell_count(@radius) }
  }

  claim every flake: Flake {
    if starts_record(bytes, start, flake, @radius) {
      succeeds
        and result.summary() == summary_of(flake)
        and flaws[..result.flaws.count] == wedge.outvoted(flake, cheapest(flake))
    }
  } by {
    record_reads_back(bytes, start, flake, @radius)
  }

  outline = @outline(bytes, start) else fail Invalid {}
  flaws.grow_to(outline.flaws.count, 0)
  flaw_list.read_numbers(
    edit flaws[..outline.flaws.count],
    bytes[outline.flaws.numbers_start..],
    @radius,
  )
  outline
}

// Returns the summary of each record, and fails unless the bytes are all sound records.
pub simd fn Layout.check(self, bytes: [u8]) -> List<Summary> fails Invalid {
  claim never panics
  claim if succeeds { result.sum(flake => @size(flake)) == bytes.size }

  // Whatever has been packed is accepted, and has the summaries that it was packed with.
  claim every packed: List<Flake> {
    if are_records(bytes, packed, @radius) {
      succeeds and result == packed.map(flake => summary_of(flake))
    }
  }

  var summaries = List<Summary>(), flaws = List<Size>(), at: Size = 0
  while at < bytes.size {
    invariant at <= bytes.size and at == summaries.sum(flake => @size(flake))
    invariant every packed: List<Flake> {
      if are_records(bytes, packed, @radius) {
        has_rest(bytes, at, packed, summaries.size, @radius)
          and every i, summary in summaries { summary == summary_of(packed[i]) }
      }
    }

    proof rest_moves_on(bytes, at, summaries.size, @radius)
    outline = @read(bytes, at, edit flaws)
    summaries.push(outline.summary())
    at = outline.flaws.end
  }

  summaries
}

pub simd fn Layout.unfold(self, bytes: [u8]) -> List<Flake> fails Invalid {
  claim never panics

  // Whatever has been packed comes back, cell for cell.
  claim every packed: List<Flake> {
    if are_records(bytes, packed, @radius) { succeeds and result == packed }
  }

  var flakes = List<Flake>(), flaws = List<Size>(), at: Size = 0
  while at < bytes.size {
    invariant at <= bytes.size
    invariant every packed: List<Flake> {
      if are_records(bytes, packed, @radius) {
        has_rest(bytes, at, packed, flakes.size, @radius) and flakes == packed[..flakes.size]
      }
    }

    (flake, end) = @unfold_one(bytes, at, edit flaws)
    flakes.push(flake)
    at = end
  }

  flakes
}

// Returns the flake whose record is at `start`, and where that record ends.
inline fn Layout.unfold_one(self, bytes: [u8], start: Size, edit flaws: List<Size>) -> (Flake, Size)
    fails Invalid {
  claim never panics
  claim if succeeds { start < result.1 <= bytes.size }
  claim every packed: Flake {
    if starts_record(bytes, start, packed, @radius) {
      succeeds and result.0 == packed and result.1 == start + record_size(packed)
    }
  }

  outline = @read(bytes, start, edit flaws)
  votes = bytes[start + 1..][..@wedge_sizes[Int(outline.symmetry)]]
  flake = wedge.unfold(outline.symmetry, votes, flaws[..outline.flaws.count], @radius)
  prove every packed: Flake {
    if starts_record(bytes, start, packed, @radius) {
      flake == packed and outline.flaws.end == start + record_size(packed)
    }
  } by {
    record_reads_back(bytes, start, packed, @radius)
    wedge.only_one_unfolding(packed, flake, outline.symmetry, votes)
  }

  (flake, outline.flaws.end)
}

// The flake at this index has ice beyond the radius that it was to be given.
pub data TooWide { index: Size, radius: Radius }

// Returns the same flakes' records for another grid, and their summaries. On the same grid, they
// stay as they were stored.
pub fn Layout.refit(self, take bytes: List<u8>, radius: Radius) -> (List<u8>, List<Summary>)
    fails Invalid | TooWide {
  claim every packed: List<Flake> {
    if are_records(bytes, packed, @radius) {
      succeeds == every flake in packed { flake.fits(radius) }
    }
  } by {
    records_share_a_radius(bytes, packed, @radius)
  }

  claim every packed: List<Flake> {
    if succeeds and are_records(bytes, packed, @radius) {
      if radius == @radius {
        result.0 == bytes
      } else {
        are_records(result.0, packed.map(flake => flake.resized(radius)), radius)
      }
    }
  }

  if radius == @radius {
    summaries = @check(bytes)
    return (bytes, summaries)
  }

  flakes = @unfold(bytes)
  var packer = Packer(radius, flakes.size)
  for index, flake in flakes {
    invariant packer.flakes == flakes[..index].map(done => done.resized(radius))

    if not flake.fits(radius) { fail TooWide { index, radius } }
    packer.add(flake.resized(radius))
  }

  packer.finish()
}

// How many bytes a flake's record takes.
pub inline fn Layout.size(self, flake: Summary) -> Size {
  claim never panics
  claim result
    == 1 + wedge.size(flake.symmetry, @radius) + flaw_list.size(flake.flaw_count, @radius)

  1 + @wedge_sizes[Int(flake.symmetry)] + flaw_list.size(flake.flaw_count, @radius)
}

pub inline fn Layout.total_size(self, flakes: [Summary]) -> Size {
  proved require flakes.sum(flake => @size(flake)) <= 1 << 56
  claim never panics
  claim result == flakes.sum(flake => @size(flake)) and result >= flakes.size

  var total: Size = 0
  for i, flake in flakes {
    invariant total == flakes[..i].sum(earlier => @size(earlier)) and total >= i

    total += @size(flake)
  }

  total
}

// Any flakes come back from their records cell for cell. This is only here to be proved.
pub fn comes_back(flakes: [Flake], radius: Radius) -> Bool {
  require flakes.all(flake => flake.radius == radius)
  claim result

  var packer = Packer(radius, flakes.size)
  for i, flake in flakes {
    invariant packer.flakes == flakes[..i] and packer.layout.radius == radius

    packer.add(flake)
  }

  (records, _) = packer.finish()
  unpacked = Layout(radius).unfold(records) catch Invalid {} { return false }
  unpacked == flakes
}
