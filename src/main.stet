// The command line, and the order of each command's steps.
import cli
import io
import ./adding
import ./batches { Batch, all_flakes, most_flakes }
import ./drawings { Mistake }
import ./failures { about, bad_request, failed_write, on_archive }
import ./gallery { Numbered }
import ./grid { Radius }
import ./nursery { Nursery }
import ./output { Outlet, print }
import ./packing
import ./painting
import ./ranking { too_many_flakes }
import ./reading
import ./resizing
import ./saving
import ./winter { Winter }

// Stores each snowflake as one voted wedge and its flaws, and ranks flakes by their flaws' bytes.
type Command =
  | pack(archive: cli.File, Winter)  // grow a winter's flakes, save them and print their ranking
  | add(archive: cli.File, drawings: cli.File)  // add drawn flakes, and print how they rank
  | resize(archive: cli.File, radius: Radius)  // set an archive's radius, and print its ranking
  | rank(archive: cli.File)  // print an archive's ranking
  | unpack(archive: cli.File, Selection)  // draw an archive's flakes
  | grow(Winter)  // draw a winter's flakes without packing them

data Selection {
  flake: FlakeNumber?,  // draw only this flake
}

type FlakeNumber = Int where it >= 1

Command is cli.Cli
Selection is cli.Cli { flake as "-f --flake" }

fn main() -> u8 {
  command = cli.read<Command>("snowflake") catch e { return cli.report(e) }
  run(command) catch failure { return failure.report() }
  0
}

fn run(command: Command) {
  match command {
    :pack(file, winter) => pack(file, winter)
    :add(file, drawings_file) => add(file, drawings_file)
    :resize(file, radius) => resize(file, radius)
    :rank(file) => rank(file)
    :unpack(file, selection) => unpack(file, selection)
    :grow(winter) => grow(winter)
  }
}

fn pack(file: cli.File, winter: Winter) {
  outlet = Outlet.apart_from(file.path())
  ranked = packing.pack(file.path(), winter) catch e { fail failed_write(e, "{e}") }
  outlet.print(ranked)
}

fn add(file: cli.File, drawings_file: cli.File) {
  // No file changes until the archive and the drawings have passed.
  claim before adding.add(_, _) {
    adding.check_old_archive returned _ and read_drawings returned _
  }

  claim never uses files except [files.read, adding.add]

  // Nothing is printed until the archive has been saved.
  claim before io.write_stdout(_) { adding.add returned _ }
  claim never uses Console except [io.write_stdout]

  on_archive(file, :checking, () => adding.check_old_archive(file.path()))
  var drawn = read_drawings(drawings_file)
  outlet = Outlet.apart_from(file.path())
  added = on_archive(file, :replacing, () => adding.add(file.path(), replace(edit drawn, [])))

  // Without this word, the same flakes might well be added again.
  outlet.print(added.ranking, unlisted: added.old_count) catch failure {
    fail failure.although("the flakes were added")
  }
}

fn read_drawings(file: cli.File) -> List<reading.Archive> {
  drawn = adding.pack_drawings(file.path()) catch problem {
    fail bad_request(match problem {
      io.Error(e) => "{e}"
      Mistake(mistake) => about(file, "line {mistake.line}: {mistake.problem}")
    })
  }

  if drawn.is_empty() { fail bad_request(about(file, "there's no drawing in it")) }
  drawn
}

fn resize(file: cli.File, radius: Radius) {
  // No file changes until the archive has passed.
  claim before resizing.resize(_, _, _) { saving.open_to_replace returned _ }
  claim never uses files except [files.read, resizing.resize]

  // Nothing is printed until the archive has its radius.
  claim before io.write_stdout(_) { resizing.resize returned _ }
  claim never uses Console except [io.write_stdout]

  checked = on_archive(file, :checking, () => saving.open_to_replace(file.path()))
  outlet = Outlet.apart_from(file.path())
  ranked = on_archive(file, :replacing, () => resizing.resize(checked, file.path(), radius))
  outlet.print(ranked) catch failure { fail failure.although("the archive was resized") }
}

fn rank(file: cli.File) {
  claim never panics except [too_many_flakes]

  // Nothing is printed until the whole archive has been checked.
  claim before io.write_stdout(_) { reading.Archive.rank returned _ }
  claim never uses Console except [io.write_stdout]
  claim never uses files except [files.read]

  ranked = on_archive(file, :reading, () => reading.open(file.path()).rank())
  ranked.print(print)
}

fn unpack(file: cli.File, selection: Selection) {
  // Nothing is printed until the whole archive has been checked.
  claim before io.write_stdout(_) { reading.Archive.find returned _ }
  claim never uses Console except [io.write_stdout]
  claim never uses files except [files.read]

  packed = on_archive(file, :reading, () => reading.open(file.path()))
  wanted = match selection.flake {
    some(number) => Batch { first: min(number - 1, most_flakes), count: 1 }
    none => all_flakes
  }

  (found, count) =
    on_archive(file, :reading, () => packed.find(wanted, painting.batch_size(packed.radius())))

  if selection.flake is some(number) and number > count {
    fail bad_request("there's no flake {number}: the archive has {count}")
  }

  gallery.draw(packed.radius(), found.size, position => {
    batch = found[position]
    flakes = on_archive(file, :reading, () => packed.flakes(batch))
    Numbered { first_number: batch.first + 1, flakes }
  })
}

fn grow(winter: Winter) {
  grower = Nursery(winter.seed, winter.radius)
  batch_size = painting.batch_size(winter.radius)
  gallery.draw(winter.radius, winter.batch_count(batch_size), position => {
    batch = winter.batch(position, batch_size)
    flakes = grower.list(batch)
    Numbered { first_number: batch.first + 1, flakes }
  })
}
