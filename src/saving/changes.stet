// Decides whether an archive has changed under an `add` or a `resize`. There are three signs:
//
//   it doesn't look as it did            check_same
//   it's gone                            gone_as_change
//   it fails a check that it has passed  rank_again
//
// Each becomes an `io.Error` with the reason `changed`, which is also how reading.stet reports
// bytes that are no longer there.
part of saving

fn check_same<Look: Equal>(path: Path, now: Look?, before: Look) fails io.Error {
  if now != before { fail io.error(path, :changed) }
}

// An archive that's being overwritten can look wrong in any way. So if the step fails, a change
// that `look` finds is reported in place of that failure.
inline fn look_on_failure<T: Owned, E>(look: fn() fails io.Error, step: fn() -> T fails E) -> T
    fails E | io.Error {
  step() catch problem {
    look()
    fail problem
  }
}

// When a command may find that the archive which it checked is gone.
pub type Occasion = taking_turn | resizing

// Once an add has its turn, only `Held.check` tells it so. It can't take every `missing` for a
// change as a resize does, since that's also how it fails to create an archive in a missing folder.
table is_gone(occasion: Occasion, reason: system.FsError) -> Bool {
  _            | :missing                               => true
  :taking_turn | :not_folder or :is_folder or :not_file => true
  _            | _                                      => false
}

pub fn gone_as_change(take e: io.Error, path: Path, occasion: Occasion) -> io.Error {
  if is_gone(occasion, e.reason) { io.error(path, :changed) } else { e }
}

// An archive that has passed its check can only fail it now if it's been overwritten. That doesn't
// hold in an update, which opens the file afresh, and may find a damaged one that came meanwhile.
fn rank_again(checked: Archive, path: Path) -> Ranking fails io.Error {
  checked.rank() catch Damage(_) { fail io.error(path, :changed) }
}

// The first check, which fails unless the path is a plain file that holds a sound archive. It comes
// before the command's turn, when other commands may still save, so it only looks if it fails.
pub fn open_to_replace(path: Path) -> Archive fails io.Error | Damage {
  claim if succeeds { Archive.check returned _ }

  found = io.stat(path) else fail io.error(path, :missing)
  if found.kind == :folder { fail io.error(path, :is_folder) }
  if found.kind != :file { fail io.error(path, :not_file) }
  look_on_failure(
    () => check_same(path, io.stat(path), found),
    () => {
      opened = reading.open(path)
      opened.check()
      opened
    },
  )
}

// An archive's file while it's this command's turn, and its stamp from before it was read.
type Held { place: Place, file: io.File, stamp: Stamp }

// A file's size and time don't show every change, as `cp -p` may keep both.
data Stamp { stat: io.Stat, checksum: List<u8>? }

fn Stamp.of(file: io.File) -> Stamp fails io.Error {
  stat = file.stat()
  Stamp { stat, checksum: file.read_exact(max(stat.size - checksum_size, 0), checksum_size) }
}

fn Held.wait_for(path: Path) -> Held fails io.Error {
  {
    place = Place.open(path)
    file = place.lock()
    Held { stamp: Stamp.of(file), file, place }
  } catch e {
    fail gone_as_change(e, path, :taking_turn)
  }
}

// The archive gets a handle of its own, since closing the held one would end the lock.
fn Held.read(self) -> Archive fails io.Error | Damage {
  file = @place.open_file(:read)
  check_same(@place.path, file.stat(), @stamp.stat)
  reading.open_plain(file)
}

// Fails unless both the user's path and the name that's to be replaced still lead to the file, and
// it's as it was.
fn Held.check(self) fails io.Error {
  check_same(@place.path, io.stat(@place.path), @stamp.stat)
  check_same(@place.path, Stamp.of(@file), @stamp)
  check_same(@place.path, @place.stat(), @stamp.stat)
}
