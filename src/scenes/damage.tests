// Gives the commands archives that are cut short, damaged or no archives at all.
import server/scenarios { read_file_bytes, run_command, write_file }
import ../archive
import ../main { failure, with_archive }
import ./pictures { speck }

with scenarios

test "an archive that's cut short is refused, and none of it is printed" {
  with_archive(() => {
    bytes = read_file_bytes("winter") else panic("it was just packed")
    write_file("cut", bytes[..bytes.size - 1])
    refusal = failure(1, `"cut": the archive has been cut short`)
    expect run_command("rank cut") == refusal
    expect run_command("unpack cut") == refusal
    expect run_command("unpack cut -f 1") == refusal
    write_file("cut", "SNO1")
    expect run_command("rank cut") == refusal
  })
}

test "what pack wrote is refused wherever it's cut" {
  with_archive(() => {
    bytes = read_file_bytes("winter") else panic("it was just packed")
    for kept in 0..bytes.size {
      write_file("cut", bytes[..kept])
      expect run_command("unpack cut") == failure(1, `"cut": the archive has been cut short`)
    }
  })
}

fn bad_archives() -> List<List<u8>> {
  var damaged = read_file_bytes("winter") else panic("it was just packed")
  damaged[archive.header_size + 1] ^= 1
  diary = copy "It snowed all day, and well into the night.\n".bytes
  [diary, damaged, copy damaged[..20], []]
}

test "add and resize refuse what rank does, whatever the drawings or the radius" {
  command = each(
    "add bad speck",
    "add bad sleet",
    "add bad empty",
    "add bad missing",
    "resize bad 0",
    "resize bad 6",
    "resize bad 40",
  )

  with_archive(() => {
    write_file("speck", speck)
    write_file("sleet", "sleet")
    write_file("empty", "")
    for bytes in bad_archives() {
      write_file("bad", bytes)
      refused = run_command("rank bad")
      expect refused.exit_code == 1 and run_command(command) == refused
      expect read_file_bytes("bad") == bytes
    }
  })
}
