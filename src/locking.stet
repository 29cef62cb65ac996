// Keeps one command from replacing an archive that another has read and is about to replace.
import io

// Waits for the lock on the file that has this path, and holds it until the result is dropped.
pub fn lock(path: Path) -> io.File fails io.Error {
  loop {
    file = io.open_to_write(path, create: false)  // A reader may not take the lock.
    file.lock()

    // Whoever had the lock may have saved a new file there, and then that's the one to lock.
    if io.stat(path) is some(current) and current.is_same_file(file.stat()) { return file }
  }
}
