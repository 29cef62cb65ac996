// Grows and packs a winter on all cores, and writes its archive as the records come.
import cli
import file_changes { Writer }
import io
import system { FileKind }
import ./archive
import ./batches { Batch }
import ./checksum { Checksum }
import ./grid { Radius }
import ./nursery { Nursery }
import ./ranking { Ranking }
import ./record { Packer, Summary }
import ./saving { Place }

pub data Winter {
  flakes: Size = 100,   // how many flakes to grow
  radius: Radius = 40,  // rings of cells around each centre
  seed: u64 = 1,        // which winter to grow
}

pub Winter is cli.Cli {
  flakes as "-n --flakes", radius as "-r --radius", seed as "-s --seed"
}

// A batch is a few hundred microseconds of work, which outweighs the cost of handing it to a core.
const batch_cells = 2_600_000
const max_batch_size = 512

// The disk is given this much at a time while the cores work, so the last sync has little to do.
const sync_interval = 4 << 20

// Saves the archive whole or not at all, and returns its ranking.
pub fn pack(winter: Winter, path: Path) -> Ranking fails io.Error {
  // Whichever way it's saved, the header gives the size of the whole file. So any cut is caught.
  claim before send(_, _, bytes) { archive.is_whole(bytes) }
  claim before io.save(_, bytes, _) { archive.is_whole(bytes) }
  claim if succeeds { send returned _ or write returned _ }
  claim never uses files except [files.read, send, Place.open, Place.save, write]

  // A write that fails partway isn't tried again from memory, where the winter may not fit.
  claim before pack_in_memory(_, _, _) { write never called }

  kind = io.stat(path)?.kind
  if kind == :pipe { return pack_in_memory(winter, path, :pipe) }

  place = Place.open(path) catch e {
    // A device is invalid there, or a file that's named through /dev, but a bad path too.
    if e.reason is :invalid and kind is some(found) and found != :folder {
      return pack_in_memory(winter, path, found)
    }

    fail e
  }

  grower = Nursery(winter.seed, winter.radius)
  place.save((edit out) => {
    write(edit out, winter.radius, winter.run_count(), at => winter.run(grower, at))
  })
}

// Writes the archive that has these runs in order. They're made on all cores.
pub fn write<E: Copy>(
  edit out: Writer,
  radius: Radius,
  run_count: Size,
  run_at: concurrent fn(Size) -> Run fails E,
) -> Ranking {
  // The header is filled in after the last byte is added, with the size that the file then has.
  claim if succeeds { Writer.rewrite(at: 0) returned _ }
  claim before Writer.add(_, _) { Writer.rewrite never called }
  claim before Writer.rewrite(writer, at, data) {
    at >= archive.header_size or (at == 0 and archive.declares(data, writer.position()))
  }

  out.add(archive.header(0, radius))  // The size isn't known until the end.
  packed = pack_into(out.take(), radius, run_count, run_at, (edit writer, records) => {
    before = writer.position()
    writer.add(records)
    if writer.position() / sync_interval > before / sync_interval { writer.sync() }
  })

  out = take packed.sink
  out.add([0; archive.checksum_size])
  records_size = Size(out.position() - archive.header_size - archive.checksum_size)
  header = archive.header(records_size, radius)
  out.rewrite(0, header)
  out.rewrite(archive.header_size + records_size, archive.trailer(header, packed.checksum))
  packed.ranking
}

// A pipe or a device is written in order, so there the records wait until their size is known.
fn pack_in_memory(winter: Winter, path: Path, kind: FileKind) -> Ranking {
  grower = Nursery(winter.seed, winter.radius)
  (bytes, ranking) = encode(winter.radius, winter.run_count(), at => winter.run(grower, at))
  send(path, kind, bytes)
  ranking
}

// Returns the bytes that `write` would write.
pub fn encode<E: Copy>(
  radius: Radius,
  run_count: Size,
  run_at: concurrent fn(Size) -> Run fails E,
) -> (List<u8>, Ranking) {
  claim if succeeds { archive.is_whole(result.0) }

  packed =
    pack_into(List<u8>(), radius, run_count, run_at, (edit all, records) => all.extend(records))
  (archive.encode(packed.sink, radius), packed.ranking)
}

// `io.save` refuses most pipes, and `io.save_or_print` most devices.
fn send(path: Path, kind: FileKind, bytes: [u8]) {
  claim if succeeds { io.save returned _ or io.save_or_print returned _ }

  if kind == :pipe { io.save_or_print(path, add => add(bytes)) } else { io.save(path, bytes) }
}

type Packed<Sink> { sink: Sink, checksum: Checksum, ranking: Ranking }

fn pack_into<Sink: Owned, E: Copy>(
  take sink: Sink,
  radius: Radius,
  run_count: Size,
  run_at: concurrent fn(Size) -> Run fails E,
  add: concurrent fn(edit Sink, [u8]) fails E,
) -> Packed<Sink> {
  batches.fold(
    run_count,
    Packed { sink, checksum: Checksum {}, ranking: Ranking(radius) },
    run_at,
    (edit packed, take run) => {
      add(edit packed.sink, run.records)
      packed.checksum = packed.checksum.followed_by(run.checksum)
      packed.ranking.add(run.summaries)
    },
  )
}

// One batch's part of the archive.
pub type Run { records: List<u8>, checksum: Checksum, summaries: List<Summary> }

pub fn Run.new(take records: List<u8>, take summaries: List<Summary>) -> Run {
  Run { checksum: Checksum.of(records), records, summaries }
}

// How many flakes are best packed in one run.
pub fn batch_size(radius: Radius) -> Size {
  (batch_cells / grid.cell_count(radius)).clamp(1, max_batch_size)
}

fn Winter.run_count(self) -> Size { @flakes.ceil_div(batch_size(@radius)) }

fn Winter.run(self, grower: Nursery, position: Size) -> Run {
  batch = Batch.at(position, batch_size(@radius), @flakes)
  var packer = Packer(grower.radius, batch.count)
  grower.grow(batch, flake => packer.add(flake))
  (records, summaries) = packer.finish()
  Run(records, summaries)
}
