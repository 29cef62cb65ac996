// Joins archives into one, at a radius that needn't be any of theirs.
import file_changes { Writer }
import io
import ./archive { Damage }
import ./batches
import ./flaw_list { Invalid }
import ./grid { Radius }
import ./ranking { Ranking }
import ./reading { Archive, Stretch }
import ./record { Layout, TooWide }
import ./writing { Run }

// Each of the parts' stretches becomes one run of the joined archive.
pub type Merger {
  parts: [Archive],
  pub readonly radius: Radius,
  pub readonly flake_counts: List<Size>,  // of each part
  sources: List<Source>,
}

type Source { part_index: Size, stretch: Stretch }

// Checks each part whole.
pub fn Merger.new(parts: [Archive], radius: Radius) -> Merger fails io.Error | Damage {
  var flake_counts = List<Size>(), sources = List<Source>()
  for part_index, each in parts {
    // A run's flakes are held on both grids, so it's the larger that limits how many it has.
    batch_size = writing.batch_size(max(each.radius(), radius))
    (stretches, count) = each.find(batches.all_flakes, batch_size)
    flake_counts.push(count)
    for stretch in stretches { sources.push(Source { part_index, stretch }) }
  }

  Merger { parts, radius, flake_counts, sources }
}

// The largest of the parts' radii has room for every flake.
pub fn Merger.at_largest_radius(parts: [Archive]) -> Merger fails io.Error | Damage {
  Merger(parts, parts.map(each => each.radius()).max() else panic("there's something to merge"))
}

pub fn Merger.run_count(self) -> Size { @sources.size }

// A flake that's too wide is reported by its index in its own part.
pub fn Merger.run(self, position: Size) -> Run fails io.Error | Damage | TooWide {
  source = @sources[position]
  stored = @parts[source.part_index]
  bytes = stored.records(source.stretch)
  (records, summaries) = Layout(stored.radius()).refit(bytes, @radius) catch problem {
    match problem {
      Invalid(_) => fail Damage.bad_flake
      TooWide(flake) => fail TooWide { index: source.stretch.first + flake.index }
    }
  }

  Run(records, summaries)
}

// Writes the joined archive, and returns its ranking.
pub fn Merger.write(self, edit out: Writer) -> Ranking fails io.Error | Damage | TooWide {
  writing.write(edit out, @radius, @run_count(), at => @run(at))
}
