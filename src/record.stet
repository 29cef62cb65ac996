// One flake as it's stored, and the choice of the symmetry that stores it smallest.
//
//   1 byte    the symmetry's position in its table
//   the wedge, whose size follows from the symmetry and the radius (wedge.stet)
//   the flaws (flaw_list.stet)
import ./flake { Flake }
import ./flaw_list { Invalid }
import ./grid { Radius }
import ./symmetry { Symmetry }
import ./wedge { Folded, Survey }

// What the ranking needs to know of a flake.
pub data Summary { symmetry: Symmetry, flaw_count: Size }

pub fn Summary.of(folded: Folded) -> Summary {
  Summary { symmetry: folded.symmetry, flaw_count: folded.flaws.size }
}

// How many bytes the flake's record would take under this symmetry.
pub spec fn size_under(symmetry: Symmetry, flake: Flake) -> Int {
  opaque
  1
    + wedge.size(symmetry, flake.radius)
    + flaw_list.size(wedge.outvoted(flake, symmetry).size, flake.radius)
}

// Whether no symmetry stores the flake smaller, and no stronger one stores it as small.
pub spec fn is_cheapest(symmetry: Symmetry, flake: Flake) -> Bool {
  every other: Symmetry {
    if Int(other) < Int(symmetry) {
      size_under(symmetry, flake) < size_under(other, flake)
    } else {
      size_under(symmetry, flake) <= size_under(other, flake)
    }
  }
}

// Folds a flake by whichever symmetry gives the smallest record.
pub fn compress(flake: Flake) -> Folded {
  claim result.is_fold_of(flake) and is_cheapest(result.symmetry, flake)

  var folded = Folded.empty()
  Layout(flake.radius).compress(flake, Survey.of(flake), edit folded)
  folded
}

// The same, but it reuses an earlier flake's lists.
pub simd fn Layout.compress(self, flake: Flake, survey: Survey, edit folded: Folded) {
  proved require survey.describes(flake) and flake.radius == @radius
  claim folded.is_fold_of(flake) and is_cheapest(folded.symmetry, flake)

  // With six mirrors, each mixed orbit has a flaw. If there are few, that's worth trying first.
  is_folded = @six_mirrors_must_win(survey.mixed_count)
  if is_folded {
    folded.refill(flake, survey, :full)
    if @six_mirrors_must_win(folded.flaws.size) {
      prove every other: Symmetry { size_under(:full, flake) <= size_under(other, flake) } by {
        sizes_agree(self, :full, flake)
        sizes_agree(self, other, flake)
      }

      return
    }
  }

  flaw_counts = wedge.count_flaws(flake, survey)
  best = @cheapest_symmetry(flaw_counts)
  prove every other: Symmetry {
    size_under(other, flake) == @size_at(Int(other), flaw_counts)
  } by {
    sizes_agree(self, other, flake)
  }

  prove is_cheapest(best, flake)
  if not is_folded or best != :full { folded.refill(flake, survey, best) }
}

proof fn sizes_agree(layout: Layout, symmetry: Symmetry, flake: Flake) {
  require layout.radius == flake.radius

  spec flaw_count = wedge.outvoted(flake, symmetry).size
  claim flaw_count <= grid.cell_count(flake.radius)
  claim size_under(symmetry, flake) == layout.size(Summary { symmetry, flaw_count })

  unfold size_under(symmetry, flake)
}

// Whether six mirrors with this many flaws take no more than any other symmetry would with none.
inline fn Layout.six_mirrors_must_win(self, flaw_count: Size) -> Bool {
  require flaw_count <= grid.cell_count(@radius)

  claim every other: Symmetry {
    every count in 0..=grid.cell_count(@radius) {
      if result and other != :full {
        @size(Summary { symmetry: :full, flaw_count })
          <= @size(Summary { symmetry: other, flaw_count: count })
      }
    }
  }

  var least_rival = @wedge_sizes[1]
  for position in 2..16 { least_rival = min(least_rival, @wedge_sizes[position]) }

  // A record has a byte for its symmetry, and at least one for its flaws.
  @size(Summary { symmetry: :full, flaw_count }) <= 2 + Int(least_rival)
}

// A tie goes to the stronger symmetry, which is the earlier one.
inline fn Layout.cheapest_symmetry(self, flaw_counts: [Int; 16]) -> Symmetry {
  require every i in 0..16 { 0 <= flaw_counts[i] <= grid.cell_count(@radius) }

  claim every other: Symmetry {
    @size_at(Int(result), flaw_counts) <= @size_at(Int(other), flaw_counts)
  }

  claim every earlier in 0..Int(result) {
    @size_at(Int(result), flaw_counts) < @size_at(earlier, flaw_counts)
  }

  var best = 0, best_size = @size_at(0, flaw_counts)
  for position in 1..16 {
    invariant 0 <= best < 16 and best_size == @size_at(best, flaw_counts)
    invariant every earlier in 0..position { best_size <= @size_at(earlier, flaw_counts) }
    invariant every earlier in 0..best { best_size < @size_at(earlier, flaw_counts) }

    // Usually the wedge alone is too large.
    if @wedge_sizes[position] >= best_size { continue }
    size = @size_at(position, flaw_counts)
    if size < best_size { (best, best_size) = (position, size) }
  }

  Symmetry.all[best]
}

// The size of a flake's record under the symmetry at this position in the table.
inline fn Layout.size_at(self, position: Size, flaw_counts: [Int; 16]) -> Size {
  require position < 16 and 0 <= flaw_counts[position] <= grid.cell_count(@radius)
  claim never panics

  @size(Summary { symmetry: Symmetry.all[position], flaw_count: flaw_counts[position] })
}

pub fn write(edit out: List<u8>, folded: Folded, radius: Radius) {
  proved require flaw_list.are_flaws(folded.flaws, radius)
  proved require folded.wedge.size == wedge.size(folded.symmetry, radius)

  // The size that the choice of symmetry and the ranking go by is the size that's written.
  claim out.size
    == (old out).size
      + 1
      + wedge.size(folded.symmetry, radius)
      + flaw_list.size(folded.flaws.size, radius)

  out.push(u8(Int(folded.symmetry)))
  out.extend(folded.wedge)
  flaw_list.write(edit out, folded.flaws, radius)
}

// What the records of one archive have in common.
pub type Layout { pub readonly radius: Radius, wedge_sizes: [u32; 16] }
  claim every i in 0..16 { @wedge_sizes[i] == wedge.size(Symmetry.all[i], @radius) }

pub fn Layout.new(radius: Radius) -> Layout {
  claim result.radius == radius

  var wedge_sizes = [u32(0); 16]
  for position, symmetry in Symmetry.all {
    wedge_sizes[position] = u32(wedge.size(symmetry, radius))
  }

  Layout { radius, wedge_sizes }
}

// Where a record's parts are, in the bytes that it was found in.
data Outline { start: Size, symmetry: Symmetry, flaws: flaw_list.Extent }

fn Outline.summary(self) -> Summary { Summary { symmetry: @symmetry, flaw_count: @flaws.count } }

// Returns none unless the bytes hold the whole record.
inline fn Layout.outline(self, bytes: [u8], start: Size) -> Outline? fails Invalid {
  symmetry = Symmetry.all.get(try bytes.get(start)) else fail Invalid {}
  flaws = try flaw_list.extent(bytes, start + 1 + @wedge_sizes[Int(symmetry)], @radius)
  if flaws.end > bytes.size { return none }
  Outline { start, symmetry, flaws }
}

// Returns the number of whole records that the bytes begin with, and their size. It's quick, since
// it doesn't read their flaws.
pub simd fn Layout.measure(self, bytes: [u8]) -> (Size, Size) fails Invalid {
  claim never panics

  var count: Size = 0, at: Size = 0
  while @outline(bytes, at) is some(outline) { (count, at) = (count + 1, outline.flaws.end) }
  (count, at)
}

// Calls `visit` with each record and its flaws, and fails unless the bytes are all sound records.
inline fn Layout.each(self, bytes: [u8], visit: fn(Outline, [Size])) fails Invalid {
  var at: Size = 0, scratch = List<Size>()
  while at < bytes.size {
    outline = @outline(bytes, at) else fail Invalid {}
    scratch.grow_to(outline.flaws.count, 0)
    edit flaws = scratch[..outline.flaws.count]
    flaw_list.read_numbers(edit flaws, bytes[outline.flaws.numbers_start..], @radius)
    visit(outline, flaws)
    at = outline.flaws.end
  }
}

pub simd fn Layout.check(self, bytes: [u8]) -> List<Summary> fails Invalid {
  claim never panics

  var summaries = List<Summary>()
  @each(bytes, (outline, _) => summaries.push(outline.summary()))
  summaries
}

pub simd fn Layout.unfold(self, bytes: [u8]) -> List<Flake> fails Invalid {
  var flakes = List<Flake>()
  @each(bytes, (outline, flaws) => {
    votes = bytes[outline.start + 1..][..@wedge_sizes[Int(outline.symmetry)]]
    flakes.push(wedge.unfold(outline.symmetry, votes, flaws, @radius))
  })

  flakes
}

// How many bytes a flake's record takes.
pub inline fn Layout.size(self, flake: Summary) -> Size {
  require flake.flaw_count <= grid.cell_count(@radius)
  claim never panics
  claim result
    == 1 + wedge.size(flake.symmetry, @radius) + flaw_list.size(flake.flaw_count, @radius)

  1 + @wedge_sizes[Int(flake.symmetry)] + flaw_list.size(flake.flaw_count, @radius)
}
