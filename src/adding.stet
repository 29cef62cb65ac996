// Adds drawn flakes to an archive.
//
// The final radius isn't known until the last drawing. So the drawings are first packed into small
// archives in memory, and those are then merged with the one that's saved.
import io
import ./archive { Damage }
import ./drawings { Mistake }
import ./merging { Merger }
import ./ranking { Ranking }
import ./reading { Archive }
import ./record { Packer, TooWide }
import ./saving

// The most flakes that one of the small archives holds. A packer keeps a summary of each, which for
// a tiny flake is larger than its drawing.
const usual_flake_limit = 16_384

// Fails unless the path is free, or is a plain file that holds a sound archive.
pub fn check_old_archive(path: Path) fails io.Error | Damage {
  _ = saving.open_to_replace(path) catch io.Error { reason: :missing, .. } { return }
}

// Returns archives that have the drawings' flakes in order, some with air around them already.
pub fn pack_drawings(path: Path, flake_limit: Size = usual_flake_limit) -> List<Archive>
    fails io.Error | Mistake {
  var input = drawings.open(path), archives = List<Archive>()
  var next = input.next(), radius = 0
  while next is some(first) {
    radius = max(radius, first.radius)
    var packer = Packer(radius, 1)
    while next is some(flake) and flake.radius <= radius and packer.summaries.size < flake_limit {
      if flake.radius == radius { packer.add(flake) } else { packer.add(flake.resized(radius)) }
      next = input.next()
    }

    archives.push(Archive.of(packer.records, radius))
  }

  archives
}

// The whole archive's ranking, and how many of its flakes it had before.
pub data Added { ranking: Ranking, old_count: Size }

// Saves the archive with the drawn flakes after its own, whole or not at all.
pub fn add(path: Path, take drawn: List<Archive>) -> Added fails io.Error | Damage | TooWide {
  claim if succeeds { io.save_new returned _ or saving.update returned _ }

  claim before io.save_new(_, bytes, _) { archive.is_whole(bytes) }
  claim never uses files except [files.read, io.save_new, saving.update, Merger.write]

  // If another command creates the archive first, the flakes are added to that one.
  if io.stat(path) is none {
    (bytes, ranking) = Merger.at_largest_radius(drawn).encode()
    if saving.create(path, bytes) { return Added { ranking, old_count: 0 } }
  }

  saving.update(path, (take saved, edit out) => {
    drawn.insert(0, saved)
    merger = Merger.at_largest_radius(drawn)
    Added { ranking: merger.write(edit out), old_count: merger.flake_counts[0] }
  })
}
