// Writes an archive while all the cores pack its flakes, and ranks them as they come.
import file_changes { Writer }
import ./archive
import ./batches
import ./checksum { Checksum, RunningChecksum }
import ./grid { Radius }
import ./ranking { Ranking }
import ./record { Summary }

// A batch is a few hundred microseconds of work, which outweighs the cost of handing it to a core.
const batch_cells = 2_600_000
const max_batch_size = 512

// The disk is given this much at a time while the cores work, so the last sync has little to do.
const sync_interval = 4 << 20

// Writes the archive that has these batches in order. They're made on all cores.
pub fn write<E: Copy>(
  edit out: Writer,
  radius: Radius,
  batch_count: Size,
  batch_at: concurrent fn(Size) -> PackedBatch fails E,
) -> Ranking {
  // The header is filled in after the last byte is added, with the size that the file then has.
  claim if succeeds { Writer.rewrite(at: 0) returned _ }
  claim before Writer.add(_, _) { Writer.rewrite never called }
  claim before Writer.rewrite(writer, at, data) {
    at >= archive.header_size or (at == 0 and archive.declares(data, writer.position()))
  }

  out.add(archive.header(0, radius))  // The size isn't known until the end.
  written = pack_into(out.take(), radius, batch_count, batch_at, (edit writer, records) => {
    before = writer.position()
    writer.add(records)
    if writer.position() / sync_interval > before / sync_interval { writer.sync() }
  })

  out = take written.sink
  out.add([0; archive.checksum_size])
  records_size = Size(out.position() - archive.header_size - archive.checksum_size)
  header = archive.header(records_size, radius)
  out.rewrite(0, header)
  trailer = archive.trailer(header, written.checksum.finish(records_size))
  out.rewrite(archive.header_size + records_size, trailer)
  written.ranking
}

// Returns the bytes that `write` would write.
pub fn encode<E: Copy>(
  radius: Radius,
  batch_count: Size,
  batch_at: concurrent fn(Size) -> PackedBatch fails E,
) -> (List<u8>, Ranking) {
  claim if succeeds { archive.is_whole(result.0) }

  written =
    pack_into(List<u8>(), radius, batch_count, batch_at, (edit all, records) => all.extend(records))
  (archive.encode(written.sink, radius), written.ranking)
}

type Written<Sink> { sink: Sink, checksum: RunningChecksum, ranking: Ranking }

fn pack_into<Sink: Owned, E: Copy>(
  take sink: Sink,
  radius: Radius,
  batch_count: Size,
  batch_at: concurrent fn(Size) -> PackedBatch fails E,
  add: concurrent fn(edit Sink, [u8]) fails E,
) -> Written<Sink> {
  batches.fold(
    batch_count,
    Written { sink, checksum: RunningChecksum(), ranking: Ranking(radius) },
    batch_at,
    (edit written, take batch) => {
      add(edit written.sink, batch.records)
      written.checksum.add(batch.checksum)
      written.ranking.add(batch.summaries)
    },
  )
}

// A batch's records, ready to be written and ranked.
pub type PackedBatch { records: List<u8>, checksum: Checksum, summaries: List<Summary> }

pub fn PackedBatch.new(take records: List<u8>, take summaries: List<Summary>) -> PackedBatch {
  PackedBatch { checksum: Checksum.of(records), records, summaries }
}

// How many flakes are best packed in one batch.
pub fn batch_size(radius: Radius) -> Size {
  (batch_cells / grid.cell_count(radius)).clamp(1, max_batch_size)
}
