// Saves archives whole or not at all, and keeps one save from undoing another. These are the ways:
//
//   Place.save    `pack` replaces any file, or creates one
//   Stream.send   `pack` writes to a pipe or a device
//   create        `add` creates an archive
//   update        `add` or `resize` replaces the archive that it read
//   keep          `resize` finds that the archive has its radius already
//
// Commands take turns by a lock on the archive's file. A save either holds that lock, or renames in
// a way that fails if the name is taken. Other programs ignore the lock, so just before its rename,
// an update looks whether the file is still the one that it read.
import clock { Timer }
import file_changes { Writer }
import file_details
import io
import system { Disk, FileId, FileName, Fs, OpenMode, Overwrite }
import ./archive { Damage, checksum_size }
import ./ranking { Ranking }
import ./reading { Archive }

part saving/place, saving/changes

// What a path that's given to `pack` leads to.
pub type Destination = place(Place) | stream(Stream)

// A file's kind doesn't settle this, as /dev/stdout may lead to a plain file. So apart from a pipe,
// a stream is any file that's there, but can't be replaced by a rename.
pub fn Destination.of(path: Path) -> Destination fails io.Error {
  kind = io.stat(path)?.kind
  if kind == :pipe { return :stream(Stream { path, is_pipe: true }) }

  place = Place.open(path) catch e {
    if e.reason != :invalid or kind is none or kind == :folder { fail e }
    return :stream(Stream { path, is_pipe: false })
  }

  :place(place)
}

// A pipe or a device, which can only be written in order.
pub type Stream { path: Path, is_pipe: Bool }

// `io.save` refuses most pipes, and `io.save_or_print` most devices.
pub fn Stream.send(self, bytes: [u8]) fails io.Error {
  claim if succeeds { io.save returned _ or io.save_or_print returned _ }

  if @is_pipe { io.save_or_print(@path, add => add(bytes)) } else { io.save(@path, bytes) }
}

// Saves what `fill` writes, in place of any file that's here. A draft is made either to replace a
// file or to create one, so if one comes or goes meanwhile, `fill` is called again.
pub fn Place.save<T: Owned>(self, fill: fn(edit Writer) -> T fails io.Error) -> T fails io.Error {
  claim if succeeds { Disk.publish returned :done }

  // A draft that could replace a file is only published with the lock, if the disk has locks.
  claim before Disk.publish(_, _, _) {
    last Disk.draft(_, _, overwrite) returned _
      and (overwrite == :nothing
        or Place.lock returned _
        or Place.lock failed io.Error { reason: :unsupported, .. })
  }

  loop {
    if @stat() is none {
      (draft, made) = @draft(:nothing, fill) else continue
      @publish(draft) catch io.Error { reason: :exists, .. } { continue }
      return made
    }

    (draft, made) = @draft(:writable, fill) else continue
    _lock: io.File? = @lock() catch e {
      match e.reason {
        :missing => continue
        :unsupported => none  // On a disk without locks, no update can be under way.
        else => fail e
      }
    }

    @publish(draft)
    return made
  }
}

// Saves a new file. Returns false, and saves nothing, if another comes to that name first.
//
// `Place.save` creates a file by the same steps, and each waits for the other. They differ in that
// this one is the library's, which says what it's waiting for after ten seconds, as a lock does.
// It needs all the bytes at once, and an add's flakes are in memory already. A winter may not fit
// there, so `pack` writes a draft of its own, and waits in silence.
pub fn create(path: Path, bytes: [u8]) -> Bool fails io.Error {
  claim if succeeds and result { io.save_new returned _ }

  // Unlike other saves, this one wouldn't follow a link to where the archive belongs.
  io.save_new(file_details.resolve_link(path), bytes) catch io.Error { reason: :exists, .. } {
    return false
  }

  true
}

// Waits for its turn, and replaces the archive with what `rewrite` makes of it. Fails with
// `changed`, and saves nothing, if the archive is moved, removed, replaced or overwritten
// meanwhile.
pub fn update<T: Owned, E>(
  path: Path,
  rewrite: fn(take Archive, edit Writer) -> T fails E | io.Error | Damage,
) -> T fails E | io.Error | Damage {
  claim before reading.open_plain(_) { io.File.lock returned _ }
  claim if succeeds { Disk.publish returned :done }

  // The file is found unchanged after every sync that comes before the rename.
  claim before Disk.publish(_, _, _) {
    io.File.sync returned _ and after io.File.sync(_) returned _ { Held.check returned _ }
  }

  held = Held.wait_for(path)
  loop {
    attempt = look_on_failure(
      () => held.check(),
      () => held.place.draft(:writable, (edit out) => rewrite(held.read(), edit out)),
    )

    (draft, made) = take attempt else continue

    // The draft has been synced, so nothing slow comes between this look and the rename.
    held.check()
    held.place.publish(draft)
    return made
  }
}

// Leaves an archive that needs no change as it is, and returns its ranking. It takes no turn.
pub fn keep(checked: Archive, path: Path) -> Ranking fails io.Error {
  // An earlier save may have been killed just before its last sync.
  io.sync_parent(file_details.resolve_link(path))
  rank_again(checked, path)
}
