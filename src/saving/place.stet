// The steps of a save in one open folder: lock the old file, draft a new one, and publish it.
part of saving

const retry_delay = 2ms

// A name in an open folder, where a path led. It stays put if a link on that path is moved, so
// what's locked, read and replaced there are all one name.
pub type Place { path: Path, target: Path, folder: io.File, name: FileName }

// Fails with `invalid` where no file can be renamed into place, as in /dev.
fn Place.open(path: Path) -> Place fails io.Error {
  check_savable(path)
  target = file_details.resolve_link(path)
  name = target.name() else fail io.error(path, :invalid)
  match Disk.open_to_change(:path(target)) {
    :ok(folder) => Place { path, target, folder: io.File.of(folder, path.display()), name }
    :failed(reason) => fail io.error(path, reason)
  }
}

// Only the library knows which paths can't take a new file, and why, and it only tells when it's
// asked to save. Its saves can't be tied to an open folder, so one is begun and then given up.
fn check_savable(path: Path) fails io.Error {
  file_changes.save_by_writer(path, (edit _) => fail GivenUp {}) catch problem {
    if problem is io.Error(e) and e.reason != :busy { fail e }
  }
}

type GivenUp {}

fn Place.error(self, reason: system.FsError) -> io.Error { io.error(@path, reason) }

fn Place.stat(self) -> io.Stat? fails io.Error {
  match Fs.stat_path(:in_parent(@folder.handle.id(), @target)) {
    :ok(stat) => stat
    :failed(:missing) => none
    :failed(reason) => fail @error(reason)
  }
}

fn Place.open_file(self, mode: OpenMode) -> io.File fails io.Error {
  match Disk.open(:in_parent(@folder.handle.id(), @target), mode, :default) {
    :ok(handle) => io.File.of(handle, @path.display())
    :failed(reason) => fail @error(reason)
  }
}

// Waits for the lock on the file that's here, and holds it until the result is dropped.
fn Place.lock(self) -> io.File fails io.Error {
  loop {
    file = @open_file(:write)  // A reader may not take the lock.
    file.lock()

    // Whoever had the lock may have saved a new file here, and then that's the one to lock.
    if @stat() is some(current) and current.is_same_file(file.stat()) { return file }
  }
}

// A hidden file beside the archive, which is removed unless it's published.
unique type Draft { file: io.File, id: FileId } cleanup Disk.unlink(id)

// Writes and syncs a draft. Returns none, after a short wait, if another command's draft is in the
// way. One that's to create the archive can't be begun beside another, nor another beside it.
fn Place.draft<T: Owned, E>(
  self,
  overwrite: Overwrite,
  fill: fn(edit Writer) -> T fails E | io.Error,
) -> (Draft, T)? fails E | io.Error {
  draft = match Disk.draft(@folder.handle, @name.bytes, overwrite, none) {
    :ok(handle) => Draft { id: handle.id(), file: io.File.of(handle, @path.display()) }
    :failed(:busy) if Timer.sleep(retry_delay) == :woke => return none
    :failed(reason) => fail @error(reason)
  }

  var made: T? = none
  file_changes.write_from(draft.file, 0, (edit out) => { made = fill(edit out) })
  draft.file.sync()
  (draft, made else panic("a write that succeeds has called `fill`"))
}

// Gives a draft this name, for good.
fn Place.publish(self, take draft: Draft) fails io.Error {
  match Disk.publish(draft.id, even_if_canceled: false, stays_open: false) {
    :done => draft.cancel_cleanup()
    :failed(reason) => fail @error(reason)
    else => fail @error(:other)
  }

  // Some disks can't sync a folder, and nor can a user who may not read it.
  @folder.sync() catch io.Error { reason: :invalid | :unsupported, .. } {}
}
