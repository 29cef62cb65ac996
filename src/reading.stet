// Reads an archive a piece at a time, and checks the pieces on all cores.
import cores
import io
import ./archive { Damage, checksum_size, header_size }
import ./batches { Batch }
import ./checksum { Checksum, RunningChecksum }
import ./flake { Flake }
import ./flaw_list { Invalid }
import ./grid { Radius }
import ./ranking { Ranking }
import ./record { Layout, Summary }

// A piece should stay in a core's own cache between being read and being checked.
const usual_piece_size = 128 * 1024

// An archive whose header and size have been checked, but not yet its records.
pub type Archive {
  source: Source,
  header: List<u8>,
  records_end: Size,
  layout: Layout,
  piece_size: Size,
}
  claim header_size <= @records_end and @piece_size > 0 and @header.size == header_size
  claim @source.has_size(@records_end + checksum_size)

type Source = file(io.File) | memory(List<u8>)

// A file's size may change, so that's only found out when it's read.
spec fn Source.has_size(self, size: Int) -> Bool {
  if self is :memory(bytes) { bytes.size == size }
}

pub fn open(path: Path, piece_size: Size = usual_piece_size) -> Archive fails io.Error | Damage {
  require piece_size > 0
  claim never panics
  claim never uses files except [files.read]

  // An archive that's cut at any byte is refused as cut short, unless it can't be read at all.
  claim every whole: List<u8> {
    every kept in 0..whole.size {
      if archive.is_whole(whole) and io.holds(path.display(), whole[..kept]) {
        fails Damage.cut_short or fails io.Error
      }
    }
  }

  // Only a whole archive is opened, and a whole one isn't refused here.
  claim every contents: List<u8> {
    if io.holds(path.display(), contents) {
      fails io.Error or succeeds == archive.is_whole(contents)
    }
  }

  // A pipe can only be read once, and a file of the system's may not have the size that it reports.
  file = io.open(path)
  file_size = if file.stat().kind is :file { file.size() } else { 0 }
  if file_size > piece_size { return Archive(:file(file), file_size, piece_size) }

  bytes = read_in_order(file)
  size = bytes.size
  Archive(:memory(bytes), size, piece_size)
}

// Opens the archive in a plain file.
pub fn open_plain(take file: io.File) -> Archive fails io.Error | Damage {
  size = file.size()
  Archive(:file(file), size, usual_piece_size)
}

// Reads a file to its end. A pipe may have none, so this stops once more bytes couldn't make it an
// archive.
fn read_in_order(file: io.File) -> List<u8> fails io.Error | Damage {
  claim never panics
  claim every contents: List<u8> {
    if succeeds and io.holds(file.name, contents) { result == contents }
  }

  claim every whole: List<u8> {
    every kept in 0..=whole.size {
      if archive.is_whole(whole) and io.holds(file.name, whole[..kept]) {
        succeeds or fails io.Error
      }
    }
  }

  var bytes = List<u8>(), chunk = List.filled(usual_piece_size, u8(0))
  loop {
    invariant every contents: List<u8> {
      if io.holds(file.name, contents) { bytes.is_prefix_of(contents) }
    }

    count = file.read_at(bytes.size, edit chunk)
    bytes.extend(chunk[..count])
    if count < chunk.size { return bytes }
    _ = archive.check_header(bytes[..header_size], bytes.size) catch :cut_short { continue }
  }
}

// An archive in memory, of records that have just been packed.
pub fn Archive.of(records: [u8], radius: Radius) -> Archive {
  bytes = archive.encode(records, radius)
  Archive {
    header: copy bytes[..header_size],
    records_end: bytes.size - checksum_size,
    source: :memory(bytes),
    layout: Layout(radius),
    piece_size: usual_piece_size,
  }
}

fn Archive.new(take source: Source, size: Size, piece_size: Size) -> Archive {
  proved require piece_size > 0 and source.has_size(size)

  header = source.read(0, min(size, header_size))
  layout = Layout(archive.check_header(header, size))
  Archive { source, header, records_end: size - checksum_size, layout, piece_size }
}

fn Source.read(self, offset: Size, size: Size) -> List<u8> fails io.Error {
  match self {
    :file(file) => file.read_exact(offset, size) else fail file.error(:changed)
    :memory(bytes) => copy bytes[offset..offset + size]
  }
}

pub fn Archive.radius(self) -> Radius { @layout.radius }

// Checks every record and the checksum.
pub fn Archive.check(self) fails io.Error | Damage {
  claim never panics
  claim if succeeds { Archive.check_and_fold returned _ }

  _ = @check_and_fold(Nothing {}, (_, _) => Nothing {}, (edit _, _) => {})
}

data Nothing {}

// Checks the whole archive, and ranks its flakes.
pub fn Archive.rank(self) -> Ranking fails io.Error | Damage {
  claim never panics except [ranking.too_many_flakes]

  (ranked, _) = @check_and_fold(
    Ranking(@radius()),
    (_, take flakes) => flakes,
    (edit all, take flakes) => all.add(flakes),
  )
  ranked
}

// Where a batch's records were found, and their checksum at the time.
pub type StoredBatch { pub readonly first: Size, offset: Size, checksum: Checksum }

pub fn Archive.has(self, batch: StoredBatch) -> Bool {
  batch.offset + batch.checksum.size <= @records_end
}

// Checks the whole archive. Returns how many flakes it has, and where the wanted ones are, in
// batches of at most `batch_size`.
pub fn Archive.find(self, wanted: Batch, batch_size: Size) -> (List<StoredBatch>, Size)
    fails io.Error | Damage {
  require batch_size > 0
  claim never panics
  claim if succeeds {
    every batch in result.0 { @has(batch) }
  }

  @check_and_fold(
    List<StoredBatch>(),
    (piece, take flakes) => @batches_in(piece, flakes, wanted, batch_size),
    (edit all, take more) => all.append(more),
  )
}

fn Archive.batches_in(
  self,
  piece: Piece,
  flakes: [Summary],
  wanted: Batch,
  batch_size: Size,
) -> List<StoredBatch> {
  proved require batch_size > 0 and flakes.sum(flake => @layout.size(flake)) == piece.bytes.size
  claim never panics
  claim every batch in result {
    batch.offset + batch.checksum.size <= piece.offset + piece.bytes.size
  }

  first = max(wanted.first - piece.first, 0)
  end = min(wanted.first + wanted.count - piece.first, flakes.size)
  var found = List<StoredBatch>()
  if first >= end { return found }

  var at = @layout.total_size(flakes[..first]), index = first
  while index < end {
    invariant first <= index <= end
      and index <= at
      and at == flakes[..index].sum(flake => @layout.size(flake))

    next = min(index + batch_size, end)
    size = @layout.total_size(flakes[index..next])
    checksum = Checksum.of(piece.bytes[at..at + size])
    found.push(StoredBatch { first: piece.first + index, offset: piece.offset + at, checksum })
    (index, at) = (next, at + size)
  }

  found
}

// Reads a batch again, and fails if the file has been overwritten since it was checked.
pub fn Archive.records(self, batch: StoredBatch) -> List<u8> fails io.Error {
  require @has(batch)
  claim never panics

  bytes = @source.read(batch.offset, batch.checksum.size)
  if @source is :file(file) and Checksum.of(bytes) != batch.checksum { fail file.error(:changed) }
  bytes
}

pub fn Archive.flakes(self, batch: StoredBatch) -> List<Flake> fails io.Error | Damage {
  require @has(batch)
  claim never panics

  @layout.unfold(@records(batch)) catch Invalid {} { fail Damage.bad_flake }
}

// Some whole records, with the index of the first one's flake.
type Piece { first: Size, offset: Size, bytes: List<u8> }
  claim @first <= @offset and @offset + @bytes.size <= 1 << 56

// Where the next piece starts, and how much to read for it.
type Progress { flake_count: Size = 0, offset: Size = header_size, read_size: Size }
  claim @flake_count <= @offset and @read_size > 0

// What one piece came to, and what all the pieces so far have.
type Inspected<Finding> { finding: Finding, checksum: Checksum }
type Tally<Total> { total: Total, checksum: RunningChecksum }

// Checks every record and the checksum. Each piece is passed to `inspect` on any core, and the
// results to `add` in order. Returns the total and the number of flakes.
fn Archive.check_and_fold<Total: Owned, Finding: Copy + Owned>(
  self,
  take initial: Total,
  inspect: concurrent fn(Piece, take List<Summary>) -> Finding,
  add: concurrent fn(edit Total, take Finding),
) -> (Total, Size) fails io.Error | Damage {
  (tally, progress) = cores.fold_stream(
    Progress { read_size: @piece_size },
    (edit progress) => @next_piece(edit progress),
    :in_order,
    Tally { total: initial, checksum: RunningChecksum() },
    (take piece) => Inspected {
      finding: inspect(piece, @layout.check(piece.bytes)),
      checksum: Checksum.of(piece.bytes),
    },
    (edit so_far, take next) => {
      so_far.checksum.add(next.checksum)
      add(edit so_far.total, take next.finding)
    },
  ) catch Invalid {} {
    // Most damage makes some flake impossible, so the checksum gets the first say.
    @check_trailer(@records_checksum())
    fail Damage.bad_flake
  }

  @check_trailer(tally.checksum)
  (take tally.total, progress.flake_count)
}

fn Archive.next_piece(self, edit progress: Progress) -> Piece? fails io.Error | Invalid {
  claim never panics
  claim if succeeds and result is some(piece) { piece.offset + piece.bytes.size <= @records_end }

  if progress.offset >= @records_end { return none }
  left = @records_end - progress.offset
  loop {
    var bytes = @source.read(progress.offset, min(progress.read_size, left))
    (count, size) = @layout.measure(bytes)
    if count > 0 {
      bytes.truncate(size)  // The rest is read again with the next piece.
      piece = Piece { first: progress.flake_count, offset: progress.offset, bytes }
      progress.flake_count += count
      progress.offset += size
      return piece
    }

    if bytes.size == left { fail Invalid {} }
    progress.read_size = min(2 * progress.read_size, left)
  }
}

// Sums the records without looking at what they hold.
fn Archive.records_checksum(self) -> RunningChecksum fails io.Error {
  var running = RunningChecksum()
  for offset in header_size..@records_end by @piece_size {
    running.add(Checksum.of(@source.read(offset, min(@piece_size, @records_end - offset))))
  }

  running
}

fn Archive.check_trailer(self, running: RunningChecksum) fails io.Error | Damage {
  records = running.finish(@records_end - header_size)
  if @source.read(@records_end, checksum_size) != archive.trailer(@header, records) {
    fail Damage.bad_checksum
  }
}
