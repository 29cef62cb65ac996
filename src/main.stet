// The command line. This is the only module that prints.
import cli
import cores
import io
import system
import ./archive { Archive }
import ./batches { Batches }
import ./flake { Flake }
import ./grid { Radius }
import ./growth
import ./packing { Winter }
import ./painting { Painter }
import ./ranking { Ranking }
import ./record

// Stores each snowflake as one voted wedge and its flaws, and ranks flakes by their flaws' bytes.
type Command =
  | pack(archive: cli.File, Winter)  // grow a winter's flakes, save them and print their ranking
  | rank(archive: cli.File)  // print an archive's ranking
  | unpack(archive: cli.File, Selection)  // draw an archive's flakes
  | grow(Winter)  // draw a winter's flakes without packing them

data Selection {
  flake: FlakeNumber?,  // draw only this flake
}

type FlakeNumber = Int where it >= 1

Command is cli.Cli
Selection is cli.Cli { flake as "-f --flake" }

type Failure { exit_code: u8, message: Text? }

const refused_code: u8 = 1
const bad_request_code: u8 = 2
const write_failed_code: u8 = 3
const closed_pipe_code: u8 = 141  // as a shell reports SIGPIPE

fn main() -> u8 {
  command = cli.read<Command>("snowflake") catch e { return cli.report(e) }
  run(command) catch failure {
    message = failure.message else return failure.exit_code
    return io.report(failure.exit_code, "snowflake: {system.unquoted_line(message)}")
  }

  0
}

fn run(command: Command) {
  match command {
    :pack(file, winter) => pack(winter, file)
    :rank(file) => print_ranking(load(file))
    :unpack(file, selection) => unpack(load(file), selection)
    :grow(winter) => grow(winter)
  }
}

fn pack(winter: Winter, file: cli.File) {
  ranking = packing.pack(winter, file.path()) catch e {
    fail Failure { exit_code: write_failed_code, message: "{e}" }
  }

  ranking.print(print)
}

fn unpack(packed: Archive, selection: Selection) {
  count = packed.flakes.size
  first = selection.flake else 1
  last = selection.flake else count
  if last > count {
    message = "there's no flake {last}: the archive has {count}"
    fail Failure { exit_code: bad_request_code, message }
  }

  draw(
    packed.radius,
    batch_size => Batches { first: first - 1, end: last, batch_size },
    Batches.next,
    batch => Numbered {
      first_number: batch.first + 1,
      flakes: packed.flakes[batch.first..batch.first + batch.count].map(
        folded => folded.unfold(packed.radius)
      ),
    },
  )
}

fn grow(winter: Winter) {
  draw(
    winter.radius,
    batch_size => Batches { end: winter.flakes, batch_size },
    Batches.next,
    batch => Numbered {
      first_number: batch.first + 1,
      flakes: List.filled_by(batch.count, i => {
        growth.grow(winter.seed, batch.first + i, winter.radius)
      }),
    },
  )
}

data Numbered { first_number: Int, flakes: List<Flake> }

// Draws a stream of flakes. `start` begins it, given the size that its batches should have.
fn draw<Stream: Owned, Job: Owned>(
  radius: Radius,
  start: fn(Size) -> Stream,
  next: concurrent fn(edit Stream) -> Job? fails Failure,
  flakes_of: concurrent fn(take Job) -> Numbered,
) {
  if Painter.of(radius) is some(painter) {
    _ = cores.fold_stream(
      start(painter.batch_size()),
      next,
      :in_order,
      0,
      (take job) => {
        batch = flakes_of(job)
        painter.paint(batch.first_number, batch.flakes)
      },
      (edit _, take pictures) => print(pictures),
    )

    return
  }

  var stream = start(1), text = List<u8>()
  while next(edit stream) is some(job) {
    batch = flakes_of(job)
    for index, flake in batch.flakes {
      text.extend(painting.caption(batch.first_number + index))
      flake.draw(line => print_in_pieces(edit text, line))
    }
  }

  print(text)
}

// Adds to the text that's waiting, and prints it all once there's enough for a large write.
fn print_in_pieces(edit waiting: List<u8>, more: [u8]) {
  waiting.extend(more)
  if waiting.size >= 64 * 1024 {
    print(waiting)
    waiting.clear()
  }
}

fn load(file: cli.File) -> Archive {
  bytes = io.read(file.path()) catch e {
    fail Failure { exit_code: bad_request_code, message: "{e}" }
  }

  archive.decode(bytes) catch damage {
    fail Failure { exit_code: refused_code, message: "\"{file.text()}\": {damage.message}" }
  }
}

fn print_ranking(packed: Archive) {
  var ranking = Ranking(packed.radius)
  ranking.add(packed.flakes.map(folded => record.Summary.of(folded)))
  ranking.print(print)
}

fn print(text: [u8]) {
  io.write_stdout(text) catch e {
    if e.reason is :closed { fail Failure { exit_code: closed_pipe_code, message: none } }
    fail Failure { exit_code: write_failed_code, message: "the output is incomplete: {e}" }
  }
}
