// Joins archives into one, at a radius that needn't be any of theirs.
import file_changes { Writer }
import io
import ./archive { Damage }
import ./batches
import ./flaw_list { Invalid }
import ./grid { Radius }
import ./ranking { Ranking }
import ./reading { Archive, StoredBatch }
import ./record { Layout, TooWide }
import ./writing { PackedBatch }

// Each batch that's stored in the archives becomes one batch of the joined archive.
pub type Merger {
  archives: [Archive],
  pub readonly radius: Radius,
  pub readonly flake_counts: List<Size>,  // of each archive
  sources: List<Source>,
}

type Source { archive_index: Size, batch: StoredBatch }

// Checks each archive whole.
pub fn Merger.new(archives: [Archive], radius: Radius) -> Merger fails io.Error | Damage {
  var flake_counts = List<Size>(), sources = List<Source>()
  for archive_index, each in archives {
    // A batch's flakes are held on both grids, so it's the larger that limits how many it has.
    batch_size = writing.batch_size(max(each.radius(), radius))
    (found, count) = each.find(batches.all_flakes, batch_size)
    flake_counts.push(count)
    for batch in found { sources.push(Source { archive_index, batch }) }
  }

  Merger { archives, radius, flake_counts, sources }
}

// The largest of the archives' radii has room for every flake.
pub fn Merger.at_largest_radius(archives: [Archive]) -> Merger fails io.Error | Damage {
  largest = archives.map(each => each.radius()).max() else panic("there's something to merge")
  Merger(archives, largest)
}

pub fn Merger.batch_count(self) -> Size { @sources.size }

// A flake that's too wide is reported by its index in its own archive.
pub fn Merger.batch(self, position: Size) -> PackedBatch fails io.Error | Damage | TooWide {
  source = @sources[position]
  stored = @archives[source.archive_index]
  bytes = stored.records(source.batch)
  (records, summaries) = Layout(stored.radius()).refit(bytes, @radius) catch problem {
    match problem {
      Invalid(_) => fail Damage.bad_flake
      TooWide(flake) => fail TooWide { ..flake, index: source.batch.first + flake.index }
    }
  }

  PackedBatch(records, summaries)
}

// Writes the joined archive, and returns its ranking.
pub fn Merger.write(self, edit out: Writer) -> Ranking fails io.Error | Damage | TooWide {
  writing.write(edit out, @radius, @batch_count(), at => @batch(at))
}

// Returns the joined archive's bytes, and its ranking.
pub fn Merger.encode(self) -> (List<u8>, Ranking) fails io.Error | Damage | TooWide {
  claim if succeeds { archive.is_whole(result.0) }

  writing.encode(@radius, @batch_count(), at => @batch(at))
}
