// Prints rankings and drawings. This is the only module that writes to standard output.
import io
import ./failures { lost_output }
import ./ranking { Ranking }

pub fn print(text: [u8]) {
  io.write_stdout(text) catch e { fail lost_output(e) }
}

fn print_to_stderr(text: [u8]) {
  if Stderr.write(text) is :failed(reason) { fail lost_output(io.error("/dev/stderr", reason)) }
}

// Where a command that saves an archive prints its ranking.
pub type Outlet = stdout | stderr | nowhere

// This has to be asked before the save, which puts a new file in the old one's place.
pub fn Outlet.apart_from(archive_path: Path) -> Outlet {
  if not would_spoil("/dev/stdout", archive_path) { return :stdout }
  if would_spoil("/dev/stderr", archive_path) { :nowhere } else { :stderr }
}

pub fn Outlet.print(self, ranked: Ranking, unlisted: Size = 0) {
  match self {
    :stdout => ranked.print(unlisted, print)
    :stderr => ranked.print(unlisted, print_to_stderr)
    :nowhere => {}
  }
}

// Whether what's printed to the stream would land in the archive. A terminal or /dev/null keeps
// neither. A path that can't be looked up can't be saved to, which is reported then.
fn would_spoil(stream: Path, archive_path: Path) -> Bool {
  (io.is_same_file(stream, archive_path) and io.stat(archive_path)?.kind != :char_device) catch _ {
    false
  }
}
