// A winter's flakes in one file. Numbers are little-endian.
//
//   4 bytes   "SNO1"
//   8 bytes   the size of the whole archive
//   2 bytes   the radius of every flake
//   a record for each flake (record.stet)
//   4 bytes   the CRC-32 of all that's before it
import ./checksum { Checksum }
import ./grid { Radius }

const signature = "SNO1"
const size_offset = 4
const radius_offset = 12
pub const header_size = 14
pub const checksum_size = 4

pub table Damage | message: Str {
  not_an_archive | "this isn't a snowflake archive"
  cut_short      | "the archive has been cut short"
  trailing_bytes | "there's more data after the archive's end"
  bad_checksum   | "the archive is damaged: its checksum is wrong"
  bad_flake      | "the archive is damaged: it holds an impossible flake"
}

// Whether a file of this size may begin with these bytes, if it's a whole archive.
pub spec fn declares(start: [u8], file_size: Int) -> Bool {
  file_size >= header_size + checksum_size
    and start.size >= header_size
    and start.starts_with(signature)
    and start.le64(size_offset) is some(size)
    and size == file_size
}

pub spec fn is_whole(bytes: [u8]) -> Bool { declares(bytes, bytes.size) }

pub fn header(records_size: Size, radius: Radius) -> List<u8> {
  claim result.size == header_size and declares(result, header_size + records_size + checksum_size)
  claim result.le16(radius_offset) == u16(radius)

  var out = copy signature.bytes
  out.put_le64(u64(header_size + records_size + checksum_size))
  out.put_le16(u16(radius))
  out
}

pub fn trailer(header_bytes: [u8], records: Checksum) -> [u8; checksum_size] {
  records.crc_after(Checksum.of(header_bytes).crc).le_bytes()
}

pub fn encode(records: [u8], radius: Radius) -> List<u8> {
  claim is_whole(result)

  var out = header(records.size, radius)
  end = trailer(out, Checksum.of(records))
  out.extend(records)
  out.extend(end)
  out
}

// Checks a file's size against its first bytes, and returns its radius. That's done before the
// checksum, so a cut is always caught, and not just almost always.
pub fn check_header(start: [u8], file_size: Size) -> Radius fails Damage {
  require start.size == min(file_size, header_size)
  claim never panics
  claim if succeeds { file_size >= header_size + checksum_size }
  claim succeeds == declares(start, file_size)
  claim if succeeds { start.le16(radius_offset) == u16(result) }

  claim every whole: List<u8> {
    if is_whole(whole) and file_size < whole.size and start.is_prefix_of(whole) { fails :cut_short }
  }

  if not signature.bytes.starts_with(start.first_items(signature.size)) { fail :not_an_archive }
  if file_size < header_size + checksum_size { fail :cut_short }

  declared_size = start.load_le64(size_offset)
  if u64(file_size) < declared_size { fail :cut_short }
  if u64(file_size) > declared_size { fail :trailing_bytes }

  Int(start.load_le16(radius_offset))
}
