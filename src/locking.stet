// Keeps one command from replacing an archive that another has read and is about to replace.
import clock { Timer }
import file_changes { Writer }
import io

const retry_delay = 2ms

// Waits for the lock on the file that has this path, and holds it until the result is dropped.
pub fn lock(path: Path) -> io.File fails io.Error {
  loop {
    file = io.open_to_write(path, create: false)  // A reader may not take the lock.
    file.lock()

    // Whoever had the lock may have saved a new file there, and then that's the one to lock.
    if io.stat(path) is some(current) and current.is_same_file(file.stat()) { return file }
  }
}

// Saves what `fill` writes, whole or not at all, once no add is trying to create the file.
//
// Such an add holds no lock on the file, and may still be trying after another has created it.
// Meanwhile a save is refused as busy, before it has begun.
pub fn save<E>(path: Path, fill: fn(edit Writer) fails E | io.Error) fails E | io.Error {
  var has_begun = false
  loop {
    file_changes.save_by_writer(path, (edit out) => {
      has_begun = true
      fill(edit out)
    }) catch io.Error(e) {
      if has_begun or e.reason != :busy { fail e }
      if Timer.sleep(retry_delay) != :woke { fail e }
      continue
    }

    return
  }
}
