// Gives each failure its message and its exit code.
import cli
import io
import system
import ./archive { Damage }
import ./record { TooWide }

pub type Failure { exit_code: u8, message: Text? }

const refused_code: u8 = 1
const bad_request_code: u8 = 2
const write_failed_code: u8 = 3
const closed_pipe_code: u8 = 141  // as a shell reports SIGPIPE

// Prints any message on standard error, and returns the exit code.
pub fn Failure.report(self) -> u8 {
  message = @message else return @exit_code
  io.report(@exit_code, "snowflake: {system.unquoted_line(message)}")
}

// Says what was done before the failure, and stays done.
pub fn Failure.although(self, done: Str) -> Failure {
  Failure { ..self, message: @message.map(why => "{done}, but {why}") }
}

// What a command is doing with an archive. `add` and `resize` check it, and then replace it.
pub type Stage = reading | checking | replacing

// Runs a step that works on the archive, and words its failure.
pub fn on_archive<T: Owned>(
  file: cli.File,
  stage: Stage,
  step: fn() -> T fails io.Error | Damage | TooWide,
) -> T fails Failure {
  step() catch problem {
    fail match problem {
      io.Error(e) if e.reason is :changed and stage != :reading => archive_changed(file)
      io.Error(e) if stage == :replacing => failed_write(e, "{e}")
      io.Error(e) => bad_request("{e}")
      Damage(damage) => Failure { exit_code: refused_code, message: about(file, damage.message) }
      TooWide(flake) =>
        bad_request(about(file, "flake {flake.index + 1} has ice beyond radius {flake.radius}"))
    }
  }
}

fn archive_changed(file: cli.File) -> Failure {
  message = about(file, "the archive changed meanwhile, so nothing was saved")
  Failure { exit_code: write_failed_code, message }
}

// Names the file as an `io.Error` does.
pub fn about(file: cli.File, problem: Str) -> Text { "\"{file.text()}\": {problem}" }

pub fn bad_request(message: Str) -> Failure { Failure { exit_code: bad_request_code, message } }

pub fn lost_output(e: io.Error) -> Failure { failed_write(e, "the output is incomplete: {e}") }

pub fn failed_write(e: io.Error, message: Str) -> Failure {
  if e.reason is :closed {
    return Failure { exit_code: closed_pipe_code, message: none }
  }

  Failure { exit_code: write_failed_code, message }
}
