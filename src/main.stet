// The command line. This is the only module that touches files or prints.
import cli
import io
import parallel
import system
import ./archive { Archive }
import ./flake { Flake }
import ./grid { Radius }
import ./growth
import ./ranking
import ./record

// Stores each snowflake as one voted wedge and its flaws, and ranks flakes by their flaws' bytes.
type Command =
  | pack(archive: cli.File, Winter)  // grow a winter's flakes, save them and print their ranking
  | rank(archive: cli.File)  // print an archive's ranking
  | unpack(archive: cli.File, Selection)  // draw an archive's flakes
  | grow(Winter)  // draw a winter's flakes without packing them

data Winter {
  flakes: Size = 100,   // how many flakes to grow
  radius: Radius = 40,  // rings of cells around each centre
  seed: u64 = 1,        // which winter to grow
}

data Selection {
  flake: FlakeNumber?,  // draw only this flake
}

type FlakeNumber = Int where it >= 1

Command is cli.Cli
Selection is cli.Cli { flake as "-f --flake" }

Winter is cli.Cli {
  flakes as "-n --flakes", radius as "-r --radius", seed as "-s --seed"
}

type Failure { exit_code: u8, message: Text }

const refused_code: u8 = 1
const bad_request_code: u8 = 2
const write_failed_code: u8 = 3

fn main() -> u8 {
  command = cli.read<Command>("snowflake") catch e { return cli.report(e) }
  run(command) catch failure {
    return io.report(failure.exit_code, "snowflake: {system.unquoted_line(failure.message)}")
  }

  0
}

fn run(command: Command) {
  match command {
    :pack(file, winter) => pack(winter, file)
    :rank(file) => print_ranking(load(file))
    :unpack(file, selection) => unpack(load(file), selection)
    :grow(winter) => grow(winter)
  }
}

fn pack(winter: Winter, file: cli.File) {
  flakes = parallel.filled_by(winter.flakes, index => {
    record.compress(growth.grow(winter.seed, index, winter.radius))
  })

  packed = Archive { radius: winter.radius, flakes }
  io.save(file.path(), archive.encode(packed)) catch e {
    fail Failure { exit_code: write_failed_code, message: "{e}" }
  }

  print_ranking(packed)
}

fn unpack(packed: Archive, selection: Selection) {
  count = packed.flakes.size
  first = selection.flake else 1
  last = selection.flake else count
  if last > count {
    message = "there's no flake {last}: the archive has {count}"
    fail Failure { exit_code: bad_request_code, message }
  }

  print(
    add => for number in first..=last {
      draw(number, packed.flakes[number - 1].unfold(packed.radius), add)
    }
  )
}

fn grow(winter: Winter) {
  print(
    add => for index in 0..winter.flakes {
      draw(index + 1, growth.grow(winter.seed, index, winter.radius), add)
    }
  )
}

fn draw(number: Int, flake: Flake, add: fn([u8]) fails io.Error) {
  add("flake {number}\n")
  flake.draw(add)
}

fn load(file: cli.File) -> Archive {
  bytes = io.read(file.path()) catch e {
    fail Failure { exit_code: bad_request_code, message: "{e}" }
  }

  archive.decode(bytes) catch damage {
    fail Failure { exit_code: refused_code, message: "\"{file.text()}\": {damage.message}" }
  }
}

fn print_ranking(packed: Archive) { print(add => add(ranking.format(ranking.rank(packed)))) }

fn print(fill: fn(fn([u8]) fails io.Error) fails io.Error) {
  io.with_stdout(fill) catch e {
    fail Failure { exit_code: write_failed_code, message: "the output is incomplete: {e}" }
  }
}
