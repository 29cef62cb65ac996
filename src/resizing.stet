// Gives an archive another radius.
import file_changes
import file_details
import io
import ./archive { Damage }
import ./grid { Radius }
import ./locking
import ./merging { Merger }
import ./ranking { Ranking }
import ./reading { Archive }
import ./record { TooWide }

// Saves the archive at this radius, whole or not at all, and returns its ranking. `checked` is what
// the path held a moment ago, and another command may have replaced it since.
pub fn resize(checked: Archive, path: Path, radius: Radius) -> Ranking
    fails io.Error | Damage | TooWide {
  claim if checked.radius() == radius { file_changes.save_by_writer never called }
  claim if succeeds and checked.radius() != radius { file_changes.save_by_writer returned _ }
  claim before reading.open(_, _) { io.File.lock returned _ }

  if checked.radius() == radius {
    // An earlier resize may have been killed just before its last sync.
    io.sync_parent(file_details.resolve_link(path))
    return checked.rank()
  }

  _lock = locking.lock(path)
  parts = [reading.open(path)]
  Merger(parts, radius).save(path)
}
