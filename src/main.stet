// The command line. This is the only module that prints.
import cli
import io
import system
import ./adding
import ./archive { Damage }
import ./batches { Batch, all_flakes, most_flakes }
import ./drawings { Mistake }
import ./flake { Flake }
import ./grid { Radius }
import ./nursery { Nursery }
import ./packing
import ./painting { Painter }
import ./ranking { Ranking, too_many_flakes }
import ./reading
import ./record { TooWide }
import ./resizing
import ./saving
import ./ordered_output
import ./winter { Winter }

// Stores each snowflake as one voted wedge and its flaws, and ranks flakes by their flaws' bytes.
type Command =
  | pack(archive: cli.File, Winter)  // grow a winter's flakes, save them and print their ranking
  | add(archive: cli.File, drawings: cli.File)  // add drawn flakes, and print how they rank
  | resize(archive: cli.File, radius: Radius)  // set an archive's radius, and print its ranking
  | rank(archive: cli.File)  // print an archive's ranking
  | unpack(archive: cli.File, Selection)  // draw an archive's flakes
  | grow(Winter)  // draw a winter's flakes without packing them

data Selection {
  flake: FlakeNumber?,  // draw only this flake
}

type FlakeNumber = Int where it >= 1

Command is cli.Cli
Selection is cli.Cli { flake as "-f --flake" }

type Failure { exit_code: u8, message: Text? }

// Says what was done before the failure, and stays done.
fn Failure.although(self, done: Str) -> Failure {
  Failure { ..self, message: @message.map(why => "{done}, but {why}") }
}

const refused_code: u8 = 1
const bad_request_code: u8 = 2
const write_failed_code: u8 = 3
const closed_pipe_code: u8 = 141  // as a shell reports SIGPIPE

fn main() -> u8 {
  command = cli.read<Command>("snowflake") catch e { return cli.report(e) }
  run(command) catch failure {
    message = failure.message else return failure.exit_code
    return io.report(failure.exit_code, "snowflake: {system.unquoted_line(message)}")
  }

  0
}

fn run(command: Command) {
  match command {
    :pack(file, winter) => pack(winter, file)
    :add(file, drawings_file) => add(drawings_file, file)
    :resize(file, radius) => resize(file, radius)
    :rank(file) => rank(file)
    :unpack(file, selection) => unpack(file, selection)
    :grow(winter) => grow(winter)
  }
}

fn pack(winter: Winter, file: cli.File) {
  outlet = Outlet.apart_from(file.path())
  ranked = packing.pack(winter, file.path()) catch e { fail failed_write(e, "{e}") }
  outlet.print(ranked)
}

fn add(drawings_file: cli.File, file: cli.File) {
  // No file changes until the archive and the drawings have passed.
  claim before adding.add(_, _) {
    adding.check_old_archive returned _ and read_drawings returned _
  }

  claim never uses files except [files.read, adding.add]

  // Nothing is printed until the archive has been saved.
  claim before io.write_stdout(_) { adding.add returned _ }
  claim never uses Console except [io.write_stdout]

  from_archive_to_replace(file, () => adding.check_old_archive(file.path()))
  drawn = read_drawings(drawings_file)
  outlet = Outlet.apart_from(file.path())
  added = adding.add(drawn, file.path()) catch problem {
    fail match problem {
      io.Error(e) if e.reason is :changed => archive_changed(file)
      io.Error(e) => failed_write(e, "{e}")
      Damage(damage) => refusal(file, damage)
      TooWide(_) => panic("an add never moves a flake to a smaller grid")
    }
  }

  // Without this word, the same flakes might well be added again.
  outlet.print(added.ranking, unlisted: added.old_count) catch failure {
    fail failure.although("the flakes were added")
  }
}

fn read_drawings(file: cli.File) -> List<reading.Archive> {
  drawn = adding.pack_drawings(file.path()) catch problem {
    fail bad_request(match problem {
      io.Error(e) => "{e}"
      Mistake(mistake) => "\"{file.text()}\": line {mistake.line}: {mistake.problem}"
    })
  }

  if drawn.is_empty() {
    fail bad_request("\"{file.text()}\": there's no drawing in it")
  }

  drawn
}

fn resize(file: cli.File, radius: Radius) {
  // No file changes until the archive has passed.
  claim before resizing.resize(_, _, _) { saving.open_to_replace returned _ }
  claim never uses files except [files.read, resizing.resize]

  // Nothing is printed until the archive has its radius.
  claim before io.write_stdout(_) { resizing.resize returned _ }
  claim never uses Console except [io.write_stdout]

  checked = from_archive_to_replace(file, () => saving.open_to_replace(file.path()))
  outlet = Outlet.apart_from(file.path())
  ranked = resizing.resize(checked, file.path(), radius) catch problem {
    fail match problem {
      io.Error(e) if e.reason is :changed => archive_changed(file)
      io.Error(e) => failed_write(e, "{e}")
      Damage(damage) => refusal(file, damage)
      TooWide(flake) =>
        bad_request("\"{file.text()}\": flake {flake.index + 1} has ice beyond radius {radius}")
    }
  }

  outlet.print(ranked) catch failure { fail failure.although("the archive was resized") }
}

// Where a command that saves an archive prints its ranking.
type Outlet = stdout | stderr | nowhere

// This has to be asked before the save, which puts a new file in the old one's place.
fn Outlet.apart_from(archive_path: Path) -> Outlet {
  if not would_spoil("/dev/stdout", archive_path) { return :stdout }
  if would_spoil("/dev/stderr", archive_path) { :nowhere } else { :stderr }
}

fn Outlet.print(self, ranked: Ranking, unlisted: Size = 0) {
  match self {
    :stdout => ranked.print(unlisted, print)
    :stderr => ranked.print(unlisted, print_to_stderr)
    :nowhere => {}
  }
}

// Whether what's printed to the stream would land in the archive. A terminal or /dev/null keeps
// neither. A path that can't be looked up can't be saved to, which is reported then.
fn would_spoil(stream: Path, archive_path: Path) -> Bool {
  (io.is_same_file(stream, archive_path) and io.stat(archive_path)?.kind != :char_device) catch _ {
    false
  }
}

fn rank(file: cli.File) {
  claim never panics except [too_many_flakes]

  // Nothing is printed until the whole archive has been checked.
  claim before io.write_stdout(_) { reading.Archive.rank returned _ }
  claim never uses Console except [io.write_stdout]
  claim never uses files except [files.read]

  ranked = from_archive(file, () => reading.open(file.path()).rank())
  ranked.print(print)
}

fn unpack(file: cli.File, selection: Selection) {
  // Nothing is printed until the whole archive has been checked.
  claim before io.write_stdout(_) { reading.Archive.find returned _ }
  claim never uses Console except [io.write_stdout]
  claim never uses files except [files.read]

  packed = from_archive(file, () => reading.open(file.path()))
  wanted = match selection.flake {
    some(number) => Batch { first: min(number - 1, most_flakes), count: 1 }
    none => all_flakes
  }

  (found, count) =
    from_archive(file, () => packed.find(wanted, painting.batch_size(packed.radius())))

  if selection.flake is some(number) and number > count {
    fail bad_request("there's no flake {number}: the archive has {count}")
  }

  draw(packed.radius(), found.size, position => {
    batch = found[position]
    flakes = from_archive(file, () => packed.flakes(batch))
    Numbered { first_number: batch.first + 1, flakes }
  })
}

// Runs a step that reads the archive, and words its failure.
fn from_archive<T: Owned>(file: cli.File, step: fn() -> T fails io.Error | Damage) -> T
    fails Failure {
  step() catch problem {
    fail match problem {
      io.Error(e) => bad_request("{e}")
      Damage(damage) => refusal(file, damage)
    }
  }
}

// The same for the first check of an archive that's to be replaced, where a change stops the save.
fn from_archive_to_replace<T: Owned>(file: cli.File, step: fn() -> T fails io.Error | Damage) -> T
    fails Failure {
  step() catch problem {
    fail match problem {
      io.Error(e) if e.reason is :changed => archive_changed(file)
      io.Error(e) => bad_request("{e}")
      Damage(damage) => refusal(file, damage)
    }
  }
}

fn archive_changed(file: cli.File) -> Failure {
  Failure {
    exit_code: write_failed_code,
    message: "\"{file.text()}\": the archive changed meanwhile, so nothing was saved",
  }
}

fn refusal(file: cli.File, damage: Damage) -> Failure {
  Failure { exit_code: refused_code, message: "\"{file.text()}\": {damage.message}" }
}

fn bad_request(message: Str) -> Failure { Failure { exit_code: bad_request_code, message } }

fn grow(winter: Winter) {
  grower = Nursery(winter.seed, winter.radius)
  batch_size = painting.batch_size(winter.radius)
  draw(winter.radius, winter.batch_count(batch_size), position => {
    batch = winter.batch(position, batch_size)
    flakes = grower.list(batch)
    Numbered { first_number: batch.first + 1, flakes }
  })
}

data Numbered { first_number: Size, flakes: List<Flake> }

fn draw(
  radius: Radius,
  batch_count: Size,
  batch_at: concurrent fn(Size) -> Numbered fails Failure,
) {
  if Painter.of(radius) is some(painter) {
    ordered_output.run(batch_count, (position, edit pictures) => {
      batch = batch_at(position)
      painter.paint(edit pictures, batch.first_number, batch.flakes)
    }, print)

    return
  }

  var text = List<u8>()
  for position in 0..batch_count {
    batch = batch_at(position)
    for index, flake in batch.flakes {
      text.extend(painting.caption(batch.first_number + index))
      flake.draw(line => print_buffered(edit text, line))
    }
  }

  print(text)
}

// Adds to the text that's waiting, and prints it all once there's enough for a large write.
fn print_buffered(edit waiting: List<u8>, more: [u8]) {
  waiting.extend(more)
  if waiting.size >= 64 * 1024 {
    print(waiting)
    waiting.clear()
  }
}

fn print(text: [u8]) {
  io.write_stdout(text) catch e { fail lost_output(e) }
}

fn print_to_stderr(text: [u8]) {
  if Stderr.write(text) is :failed(reason) { fail lost_output(io.error("/dev/stderr", reason)) }
}

fn lost_output(e: io.Error) -> Failure { failed_write(e, "the output is incomplete: {e}") }

fn failed_write(e: io.Error, message: Str) -> Failure {
  if e.reason is :closed {
    return Failure { exit_code: closed_pipe_code, message: none }
  }

  Failure { exit_code: write_failed_code, message }
}
