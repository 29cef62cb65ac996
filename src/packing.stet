// The `pack` command, which grows a winter and saves it as an archive.
import io
import ./archive
import ./batches { Batch }
import ./nursery { Nursery }
import ./ranking { Ranking }
import ./record { Packer }
import ./saving { Destination, Place, Stream }
import ./winter { Winter }
import ./writing { PackedBatch }

// Saves the archive whole or not at all, and returns its ranking.
pub fn pack(path: Path, winter: Winter) -> Ranking fails io.Error {
  // Whichever way it's saved, the header gives the size of the whole file. So any cut is caught.
  claim before Stream.send(_, bytes) { archive.is_whole(bytes) }
  claim before io.save(_, bytes, _) { archive.is_whole(bytes) }
  claim if succeeds { Stream.send returned _ or writing.write returned _ }
  claim never uses files except [files.read, Destination.of, Place.save, Stream.send, writing.write]

  // A write that fails partway isn't tried again from memory, where the winter may not fit.
  claim before writing.encode(_, _, _) { writing.write never called }

  destination = Destination.of(path)
  grower = Nursery(winter.seed, winter.radius)
  size = writing.batch_size(winter.radius)
  match destination {
    :place(place) => place.save((edit out) => {
      writing.write(edit out, winter.radius, winter.batch_count(size), at => {
        grow_and_pack(grower, winter.batch(at, size))
      })
    })
    :stream(stream) => {
      // A stream can't go back to its header, so the records wait until their size is known.
      (bytes, ranking) = writing.encode(winter.radius, winter.batch_count(size), at => {
        grow_and_pack(grower, winter.batch(at, size))
      })

      stream.send(bytes)
      ranking
    }
  }
}

fn grow_and_pack(grower: Nursery, batch: Batch) -> PackedBatch {
  var packer = Packer(grower.radius, batch.count)
  grower.grow(batch, flake => packer.add(flake))
  (records, summaries) = packer.finish()
  PackedBatch(records, summaries)
}
