// Joins archives into one, which has the largest of their radii.
import io
import ./archive { Damage }
import ./batches
import ./flaw_list { Invalid }
import ./grid { Radius }
import ./packing { Run }
import ./reading { Archive, Stretch }
import ./record { Layout }

// Each of the parts' stretches becomes one run of the joined archive.
pub type Merger {
  parts: [Archive],
  pub readonly radius: Radius,
  pub readonly flake_counts: List<Size>,  // of each part
  sources: List<Source>,
}

type Source { part_index: Size, stretch: Stretch }

// Checks each part whole.
pub fn Merger.new(parts: [Archive]) -> Merger fails io.Error | Damage {
  radius = parts.map(each => each.radius()).max() else panic("there's something to merge")
  var flake_counts = List<Size>(), sources = List<Source>()
  for part_index, each in parts {
    (stretches, count) = each.find(batches.all_flakes, packing.batch_size(radius))
    flake_counts.push(count)
    for stretch in stretches { sources.push(Source { part_index, stretch }) }
  }

  Merger { parts, radius, flake_counts, sources }
}

pub fn Merger.run_count(self) -> Size { @sources.size }

pub fn Merger.run(self, position: Size) -> Run fails io.Error | Damage {
  source = @sources[position]
  stored = @parts[source.part_index]
  (records, summaries) = Layout(stored.radius())
      .refit(stored.records(source.stretch), @radius) catch Invalid {} {
    fail Damage.bad_flake
  }

  Run(records, summaries)
}
