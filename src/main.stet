// The command line. This is the only module that prints.
import cli
import io
import system
import ./archive { Damage }
import ./batches { Batch, all_flakes, most_flakes }
import ./flake { Flake }
import ./grid { Radius }
import ./nursery { Nursery }
import ./packing { Winter }
import ./painting { Painter }
import ./ranking { too_many_flakes }
import ./reading
import ./turns

// Stores each snowflake as one voted wedge and its flaws, and ranks flakes by their flaws' bytes.
type Command =
  | pack(archive: cli.File, Winter)  // grow a winter's flakes, save them and print their ranking
  | rank(archive: cli.File)  // print an archive's ranking
  | unpack(archive: cli.File, Selection)  // draw an archive's flakes
  | grow(Winter)  // draw a winter's flakes without packing them

data Selection {
  flake: FlakeNumber?,  // draw only this flake
}

type FlakeNumber = Int where it >= 1

Command is cli.Cli
Selection is cli.Cli { flake as "-f --flake" }

type Failure { exit_code: u8, message: Text? }

const refused_code: u8 = 1
const bad_request_code: u8 = 2
const write_failed_code: u8 = 3
const closed_pipe_code: u8 = 141  // as a shell reports SIGPIPE

fn main() -> u8 {
  command = cli.read<Command>("snowflake") catch e { return cli.report(e) }
  run(command) catch failure {
    message = failure.message else return failure.exit_code
    return io.report(failure.exit_code, "snowflake: {system.unquoted_line(message)}")
  }

  0
}

fn run(command: Command) {
  match command {
    :pack(file, winter) => pack(winter, file)
    :rank(file) => rank(file)
    :unpack(file, selection) => unpack(file, selection)
    :grow(winter) => grow(winter)
  }
}

fn pack(winter: Winter, file: cli.File) {
  // This is asked first, since saving a file puts a new one in its place.
  is_stdout_free = not would_spoil("/dev/stdout", file.path())
  is_stderr_free = not would_spoil("/dev/stderr", file.path())
  ranked = packing.pack(winter, file.path()) catch e { fail failed_write(e, "{e}") }

  if is_stdout_free { ranked.print(print) } else if is_stderr_free { ranked.print(print_to_stderr) }
}

// Whether what's printed to the stream would land in the archive. A terminal or /dev/null keeps
// neither. A path that can't be looked up can't be saved to, which is reported then.
fn would_spoil(stream: Path, archive_path: Path) -> Bool {
  (io.is_same_file(stream, archive_path) and io.stat(archive_path)?.kind != :char_device) catch _ {
    false
  }
}

fn rank(file: cli.File) {
  claim never panics except [too_many_flakes]

  // Nothing is printed until the whole archive has been checked.
  claim before io.write_stdout(_) { reading.Archive.rank returned _ }
  claim never uses Console except [io.write_stdout]
  claim never uses files except [files.read]

  ranked = from_archive(file, () => reading.open(file.path()).rank())
  ranked.print(print)
}

fn unpack(file: cli.File, selection: Selection) {
  // Nothing is printed until the whole archive has been checked.
  claim before io.write_stdout(_) { reading.Archive.find returned _ }
  claim never uses Console except [io.write_stdout]
  claim never uses files except [files.read]

  packed = from_archive(file, () => reading.open(file.path()))
  wanted = match selection.flake {
    some(number) => Batch { first: min(number - 1, most_flakes), count: 1 }
    none => all_flakes
  }

  (stretches, count) =
    from_archive(file, () => packed.find(wanted, painting.batch_size(packed.radius())))

  if selection.flake is some(number) and number > count {
    message = "there's no flake {number}: the archive has {count}"
    fail Failure { exit_code: bad_request_code, message }
  }

  draw(packed.radius(), stretches.size, position => {
    stretch = stretches[position]
    flakes = from_archive(file, () => packed.flakes(stretch))
    Numbered { first_number: stretch.first + 1, flakes }
  })
}

// Runs a step that reads the archive, and words its failure.
fn from_archive<T: Owned>(file: cli.File, step: fn() -> T fails io.Error | Damage) -> T
    fails Failure {
  step() catch problem {
    fail match problem {
      io.Error(e) => Failure { exit_code: bad_request_code, message: "{e}" }
      Damage(damage) => Failure {
        exit_code: refused_code,
        message: "\"{file.text()}\": {damage.message}",
      }
    }
  }
}

fn grow(winter: Winter) {
  grower = Nursery(winter.seed, winter.radius)
  batch_size = painting.batch_size(winter.radius)
  draw(winter.radius, winter.flakes.ceil_div(batch_size), position => {
    batch = Batch.at(position, batch_size, winter.flakes)
    flakes = grower.list(batch)
    Numbered { first_number: batch.first + 1, flakes }
  })
}

data Numbered { first_number: Size, flakes: List<Flake> }

fn draw(
  radius: Radius,
  batch_count: Size,
  batch_at: concurrent fn(Size) -> Numbered fails Failure,
) {
  if Painter.of(radius) is some(painter) {
    turns.run(batch_count, (position, edit pictures) => {
      batch = batch_at(position)
      painter.paint(edit pictures, batch.first_number, batch.flakes)
    }, print)

    return
  }

  var text = List<u8>()
  for position in 0..batch_count {
    batch = batch_at(position)
    for index, flake in batch.flakes {
      text.extend(painting.caption(batch.first_number + index))
      flake.draw(line => print_in_pieces(edit text, line))
    }
  }

  print(text)
}

// Adds to the text that's waiting, and prints it all once there's enough for a large write.
fn print_in_pieces(edit waiting: List<u8>, more: [u8]) {
  waiting.extend(more)
  if waiting.size >= 64 * 1024 {
    print(waiting)
    waiting.clear()
  }
}

fn print(text: [u8]) {
  io.write_stdout(text) catch e { fail lost_output(e) }
}

fn print_to_stderr(text: [u8]) {
  if Stderr.write(text) is :failed(reason) { fail lost_output(io.error("/dev/stderr", reason)) }
}

fn lost_output(e: io.Error) -> Failure { failed_write(e, "the output is incomplete: {e}") }

fn failed_write(e: io.Error, message: Str) -> Failure {
  if e.reason is :closed {
    return Failure { exit_code: closed_pipe_code, message: none }
  }

  Failure { exit_code: write_failed_code, message }
}
