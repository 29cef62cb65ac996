// Saves archives whole or not at all, and keeps one save from undoing another.
//
// Commands take turns by a lock on the archive's file. A save either holds that lock, or renames in
// a way that fails if the name is taken. Other programs ignore the lock, so just before its rename,
// an update looks whether the file is still the one that it read.
import clock { Timer }
import file_changes { Writer }
import file_details
import io
import system { Disk, FileId, FileName, Fs, OpenMode, Overwrite }
import ./archive { Damage, checksum_size }
import ./reading { Archive }

const retry_delay = 2ms

// Waits for its turn, and replaces the archive with what `rewrite` makes of it. Fails with
// `changed`, and saves nothing, if the archive is moved, removed, replaced or overwritten
// meanwhile.
pub fn update<T: Owned, E>(
  path: Path,
  rewrite: fn(take Archive, edit Writer) -> T fails E | io.Error | Damage,
) -> T fails E | io.Error | Damage {
  claim before reading.open_plain(_) { io.File.lock returned _ }
  claim if succeeds { Disk.publish returned :done }

  // The file is found unchanged after every sync that comes before the rename.
  claim before Disk.publish(_, _, _) {
    io.File.sync returned _ and after io.File.sync(_) returned _ { Held.check returned _ }
  }

  held = Place.open(path).hold() catch e {
    is_gone = e.reason is :missing | :not_folder | :is_folder | :not_file
    fail if is_gone { io.error(path, :changed) } else { e }
  }

  loop {
    attempt = held.place.draft(
      :writable,
      (edit out) => rewrite(held.read(), edit out),
    ) catch problem {
      held.check()  // An archive that's being overwritten can look wrong in any way.
      fail problem
    }

    (draft, made) = take attempt else continue

    // The draft has been synced, so nothing slow comes between this look and the rename.
    held.check()
    held.place.publish(draft)
    return made
  }
}

// An archive's file while it's this command's turn, and its stamp from before it was read.
type Held { place: Place, file: io.File, stamp: Stamp }

// A file's size and time don't show every change, as `cp -p` may keep both.
data Stamp { stat: io.Stat, checksum: List<u8>? }

fn Stamp.of(file: io.File) -> Stamp fails io.Error {
  stat = file.stat()
  Stamp { stat, checksum: file.read_exact(max(stat.size - checksum_size, 0), checksum_size) }
}

fn Place.hold(take self) -> Held fails io.Error {
  file = @lock()
  Held { stamp: Stamp.of(file), file, place: self }
}

// The archive gets a handle of its own, since closing the held one would end the lock.
fn Held.read(self) -> Archive fails io.Error | Damage {
  file = @place.open_file(:read)
  if file.stat() != @stamp.stat { fail file.error(:changed) }
  reading.open_plain(file)
}

// Fails unless both the user's path and the name that's to be replaced still lead to the file, and
// it's as it was.
fn Held.check(self) fails io.Error {
  is_unchanged = io.stat(@place.path) == @stamp.stat
    and Stamp.of(@file) == @stamp
    and @place.stat() == @stamp.stat

  if not is_unchanged { fail @file.error(:changed) }
}

// A name in an open folder, where a path led. It stays put if a link on that path is moved, so
// what's locked, read and replaced there are all one name.
pub type Place { path: Path, target: Path, folder: io.File, name: FileName }

pub fn Place.open(path: Path) -> Place fails io.Error {
  check_savable(path)
  target = file_details.resolve_link(path)
  name = target.name() else fail io.error(path, :invalid)
  match Disk.open_to_change(:path(target)) {
    :ok(folder) => Place { path, target, folder: io.File.of(folder, path.display()), name }
    :failed(reason) => fail io.error(path, reason)
  }
}

// Saves what `fill` writes, in place of any file that's here. A draft is made either to replace a
// file or to create one, so if one comes or goes meanwhile, `fill` is called again.
pub fn Place.save<T: Owned>(self, fill: fn(edit Writer) -> T fails io.Error) -> T fails io.Error {
  claim if succeeds { Disk.publish returned :done }

  // A draft that could replace a file is only published with the lock, if the disk has locks.
  claim before Disk.publish(_, _, _) {
    last Disk.draft(_, _, overwrite) returned _
      and (overwrite == :nothing
        or Place.lock returned _
        or Place.lock failed io.Error { reason: :unsupported, .. })
  }

  loop {
    if @stat() is none {
      (draft, made) = @draft(:nothing, fill) else continue
      @publish(draft) catch io.Error { reason: :exists, .. } { continue }
      return made
    }

    (draft, made) = @draft(:writable, fill) else continue
    _lock: io.File? = @lock() catch e {
      match e.reason {
        :missing => continue
        :unsupported => none  // On a disk without locks, no update can be under way.
        else => fail e
      }
    }

    @publish(draft)
    return made
  }
}

type GivenUp {}

// The library knows which paths can't take a new file, such as those in /dev, and can say why. But
// its saves can't be tied to an open folder, so one is only begun.
fn check_savable(path: Path) fails io.Error {
  file_changes.save_by_writer(path, (edit _) => fail GivenUp {}) catch problem {
    if problem is io.Error(e) and e.reason != :busy { fail e }
  }
}

fn Place.error(self, reason: system.FsError) -> io.Error { io.error(@path, reason) }

fn Place.stat(self) -> io.Stat? fails io.Error {
  match Fs.stat_path(:in_parent(@folder.handle.id(), @target)) {
    :ok(stat) => stat
    :failed(:missing) => none
    :failed(reason) => fail @error(reason)
  }
}

fn Place.open_file(self, mode: OpenMode) -> io.File fails io.Error {
  match Disk.open(:in_parent(@folder.handle.id(), @target), mode, :default) {
    :ok(handle) => io.File.of(handle, @path.display())
    :failed(reason) => fail @error(reason)
  }
}

// Waits for the lock on the file that's here, and holds it until the result is dropped.
fn Place.lock(self) -> io.File fails io.Error {
  loop {
    file = @open_file(:write)  // A reader may not take the lock.
    file.lock()

    // Whoever had the lock may have saved a new file here, and then that's the one to lock.
    if @stat() is some(current) and current.is_same_file(file.stat()) { return file }
  }
}

// A hidden file beside the archive, which is removed unless it's published.
unique type Draft { file: io.File, id: FileId } cleanup Disk.unlink(id)

// Writes and syncs a draft. Returns none, after a short wait, if another command's draft is in the
// way. One that's to create the archive can't be begun beside another, nor another beside it.
fn Place.draft<T: Owned, E>(
  self,
  overwrite: Overwrite,
  fill: fn(edit Writer) -> T fails E | io.Error,
) -> (Draft, T)? fails E | io.Error {
  draft = match Disk.draft(@folder.handle, @name.bytes, overwrite, none) {
    :ok(handle) => Draft { id: handle.id(), file: io.File.of(handle, @path.display()) }
    :failed(:busy) if Timer.sleep(retry_delay) == :woke => return none
    :failed(reason) => fail @error(reason)
  }

  var made: T? = none
  file_changes.write_from(draft.file, 0, (edit out) => { made = fill(edit out) })
  draft.file.sync()
  (draft, made else panic("a write that succeeds has called `fill`"))
}

// Gives a draft this name, for good.
fn Place.publish(self, take draft: Draft) fails io.Error {
  match Disk.publish(draft.id, even_if_canceled: false, stays_open: false) {
    :done => draft.cancel_cleanup()
    :failed(reason) => fail @error(reason)
    else => fail @error(:other)
  }

  // Some disks can't sync a folder, and nor can a user who may not read it.
  @folder.sync() catch io.Error { reason: :invalid | :unsupported, .. } {}
}
