// Writes an archive while all the cores pack its flakes, and ranks them as they come.
import file_changes { Writer }
import ./archive
import ./batches
import ./checksum { Checksum }
import ./grid { Radius }
import ./ranking { Ranking }
import ./record { Summary }

// A batch is a few hundred microseconds of work, which outweighs the cost of handing it to a core.
const batch_cells = 2_600_000
const max_batch_size = 512

// The disk is given this much at a time while the cores work, so the last sync has little to do.
const sync_interval = 4 << 20

// Writes the archive that has these runs in order. They're made on all cores.
pub fn write<E: Copy>(
  edit out: Writer,
  radius: Radius,
  run_count: Size,
  run_at: concurrent fn(Size) -> Run fails E,
) -> Ranking {
  // The header is filled in after the last byte is added, with the size that the file then has.
  claim if succeeds { Writer.rewrite(at: 0) returned _ }
  claim before Writer.add(_, _) { Writer.rewrite never called }
  claim before Writer.rewrite(writer, at, data) {
    at >= archive.header_size or (at == 0 and archive.declares(data, writer.position()))
  }

  out.add(archive.header(0, radius))  // The size isn't known until the end.
  packed = pack_into(out.take(), radius, run_count, run_at, (edit writer, records) => {
    before = writer.position()
    writer.add(records)
    if writer.position() / sync_interval > before / sync_interval { writer.sync() }
  })

  out = take packed.sink
  out.add([0; archive.checksum_size])
  records_size = Size(out.position() - archive.header_size - archive.checksum_size)
  header = archive.header(records_size, radius)
  out.rewrite(0, header)
  out.rewrite(archive.header_size + records_size, archive.trailer(header, packed.checksum))
  packed.ranking
}

// Returns the bytes that `write` would write.
pub fn encode<E: Copy>(
  radius: Radius,
  run_count: Size,
  run_at: concurrent fn(Size) -> Run fails E,
) -> (List<u8>, Ranking) {
  claim if succeeds { archive.is_whole(result.0) }

  packed =
    pack_into(List<u8>(), radius, run_count, run_at, (edit all, records) => all.extend(records))
  (archive.encode(packed.sink, radius), packed.ranking)
}

type Packed<Sink> { sink: Sink, checksum: Checksum, ranking: Ranking }

fn pack_into<Sink: Owned, E: Copy>(
  take sink: Sink,
  radius: Radius,
  run_count: Size,
  run_at: concurrent fn(Size) -> Run fails E,
  add: concurrent fn(edit Sink, [u8]) fails E,
) -> Packed<Sink> {
  batches.fold(
    run_count,
    Packed { sink, checksum: Checksum {}, ranking: Ranking(radius) },
    run_at,
    (edit packed, take run) => {
      add(edit packed.sink, run.records)
      packed.checksum = packed.checksum.followed_by(run.checksum)
      packed.ranking.add(run.summaries)
    },
  )
}

// One batch's part of the archive.
pub type Run { records: List<u8>, checksum: Checksum, summaries: List<Summary> }

pub fn Run.new(take records: List<u8>, take summaries: List<Summary>) -> Run {
  Run { checksum: Checksum.of(records), records, summaries }
}

// How many flakes are best packed in one run.
pub fn batch_size(radius: Radius) -> Size {
  (batch_cells / grid.cell_count(radius)).clamp(1, max_batch_size)
}
