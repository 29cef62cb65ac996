// The `pack` command, which grows a winter and saves it as an archive.
import io
import system { FileKind }
import ./archive
import ./batches { Batch }
import ./nursery { Nursery }
import ./ranking { Ranking }
import ./record { Packer }
import ./saving { Place }
import ./winter { Winter }
import ./writing { PackedBatch }

// Saves the archive whole or not at all, and returns its ranking.
pub fn pack(winter: Winter, path: Path) -> Ranking fails io.Error {
  // Whichever way it's saved, the header gives the size of the whole file. So any cut is caught.
  claim before send(_, _, bytes) { archive.is_whole(bytes) }
  claim before io.save(_, bytes, _) { archive.is_whole(bytes) }
  claim if succeeds { send returned _ or writing.write returned _ }
  claim never uses files except [files.read, send, Place.open, Place.save, writing.write]

  // A write that fails partway isn't tried again from memory, where the winter may not fit.
  claim before pack_in_memory(_, _, _) { writing.write never called }

  kind = io.stat(path)?.kind
  if kind == :pipe { return pack_in_memory(winter, path, :pipe) }

  place = Place.open(path) catch e {
    // A device is invalid there, or a file that's named through /dev, but a bad path too.
    if e.reason is :invalid and kind is some(found) and found != :folder {
      return pack_in_memory(winter, path, found)
    }

    fail e
  }

  grower = Nursery(winter.seed, winter.radius)
  size = writing.batch_size(winter.radius)
  place.save((edit out) => {
    writing.write(edit out, winter.radius, winter.batch_count(size), at => {
      grow_and_pack(grower, winter.batch(at, size))
    })
  })
}

// A pipe or a device is written in order, so there the records wait until their size is known.
fn pack_in_memory(winter: Winter, path: Path, kind: FileKind) -> Ranking {
  grower = Nursery(winter.seed, winter.radius)
  size = writing.batch_size(winter.radius)
  (bytes, ranking) = writing.encode(winter.radius, winter.batch_count(size), at => {
    grow_and_pack(grower, winter.batch(at, size))
  })

  send(path, kind, bytes)
  ranking
}

// `io.save` refuses most pipes, and `io.save_or_print` most devices.
fn send(path: Path, kind: FileKind, bytes: [u8]) {
  claim if succeeds { io.save returned _ or io.save_or_print returned _ }

  if kind == :pipe { io.save_or_print(path, add => add(bytes)) } else { io.save(path, bytes) }
}

fn grow_and_pack(grower: Nursery, batch: Batch) -> PackedBatch {
  var packer = Packer(grower.radius, batch.count)
  grower.grow(batch, flake => packer.add(flake))
  (records, summaries) = packer.finish()
  PackedBatch(records, summaries)
}
