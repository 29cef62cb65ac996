# snowflake
This command is for someone who collects snowflakes, and wants to know which of a winter's were
nearest to perfect. It grows flakes on a hexagonal grid, or reads your drawings of them. It packs
them into an archive, from which they come back cell for cell, and ranks them by how little they
stray from a symmetry.

## Ranking a winter
Run these from the project's top folder.

    stet build -o tmp/snowflake

    tmp/snowflake pack tmp/winter.snow --flakes 5000   # grow, save and rank a winter
    tmp/snowflake rank tmp/winter.snow                 # rank it again, from the archive
    tmp/snowflake unpack tmp/winter.snow --flake 882   # draw the winner; without --flake, draw all
    tmp/snowflake grow --flakes 2 --radius 16          # draw flakes without packing them

The ranking begins and ends like this:

    rank  flake  flaw bytes  flaws  wedge bytes  symmetry
       1    882           1      0           56  six mirrors
       2     89           3      1           56  six mirrors
    ...
    5000   4844           -      -          616  lopsided

`pack` and `grow` take `--flakes` (100 by default), `--radius` (40, which is 4,921 cells) and
`--seed` (1). With the same options, `grow` prints just what `unpack` does.

An archive can go through a pipe, as in `pack /dev/stdout | gzip` and `zcat | rank /dev/stdin`.
There `pack` prints its ranking to standard error.

## What the ranking means
Each of a flake's cells is ice or air, and its *radius* is the number of rings of cells around its
centre. A *symmetry* is a set of turns and mirrors that would leave a perfect flake looking the
same. The grid has sixteen, from six mirrors down to none at all.

A *wedge* is the slice of a flake from which a symmetry can rebuild the whole. With six mirrors,
it's about a twelfth of the flake. The cells that ought to match each other vote on whether the
wedge has ice or air there, and each cell that loses its vote is a *flaw*. The archive stores the
wedge and a list of the flaws, under whichever symmetry makes the two smallest.

A flake is *lopsided* if storing it whole is smaller than any symmetry. It has no flaws to show, so
it ranks after all the others.

| Column | What it shows |
|-|-|
| rank | This is the flake's place. The fewer bytes its flaws take, the higher it ranks, however weak its symmetry. |
| flake | This is its number in the archive, from 1, which `unpack --flake` takes. |
| flaw bytes | This is the size of its list of flaws. The list includes their count, so a flawless flake costs 1 byte. |
| flaws | This is how many of its cells disagree with the wedge. |
| wedge bytes | This is the size of its wedge, or of the whole flake if it's lopsided. |
| symmetry | This is the symmetry that it's stored under. An angle, as in "two mirrors at 30", gives the first mirror line, in degrees anticlockwise from the horizontal. |

## Adding your own flakes
`add ARCHIVE DRAWINGS` puts drawn flakes after the archive's own, or creates the archive. It prints
just the new flakes' rows of the ranking. This draws a flake, and adds it to the winter:

    cat > tmp/mine.txt << END
    flake from the porch
      # . #
     . # # .
    # # # # .
     . # # .
      # . #
    END
    tmp/snowflake add tmp/winter.snow tmp/mine.txt

A drawing is a line that starts with `flake`, and then a hexagon of `#` for ice and `.` for air. A
first row of R+1 cells gives it radius R. Spaces, tabs and blank lines are ignored. A line ends at a
newline, a carriage return, or a carriage return and then a newline, and a file may mix them.

`unpack` prints such drawings, so this gathers a winter's winner into another archive:

    tmp/snowflake unpack tmp/winter.snow -f 882 | tmp/snowflake add tmp/best.snow /dev/stdin

An archive's flakes all take the largest radius among them, so smaller ones get rings of air. If
that widens the old flakes, they're packed afresh, and may rank differently. A bad drawing is
reported with its line, and then nothing is added.

## Setting an archive's radius
`resize ARCHIVE RADIUS` gives an archive any radius from 0 to 65,535, and prints its whole ranking.
Use it to undo a drawing's wide margin of air, or to compare two archives' costs at one radius:

    tmp/snowflake resize tmp/winter.snow 60

Each flake keeps its number and its centre, and is packed afresh, so its symmetry and costs may
change. Only air is ever removed. If a flake has ice beyond the new radius, `resize` names that
flake, exits with 2 and leaves the archive as it was.

## If the archive changes meanwhile
`add` and `resize` only replace the archive that they read, as they read it. If it's moved, removed,
replaced or overwritten while they work, or a link to it is pointed elsewhere, they say that the
archive changed, exit with 3 and save nothing. A change that comes before their turn may instead
leave them working on what's there then.

**The limit:** they look once more after the new archive is on the disk, just before they rename it
into place. The system can't do both in one step, so another program's change in that last instant,
usually under a millisecond, is lost. So is what a program writes afterwards to the old file, if it
still has that open. They go by the file's identity, size, time of modification and last four bytes,
which are its checksum, and miss an edit that keeps all of those.

## Other limits
- **If an `add` fails with a disk error, look before you repeat it.** When a save's last sync fails,
  the new archive is already in place, but the message is the same as when nothing was saved. Run
  `rank` to see whether your flakes are there, or you may add them twice.
- **A killed save can leave a hidden file** beside the archive, with a name that ends in `.saving~`.
  The next save to the same name usually removes it. But if the killed save began beside another,
  its file can outlast later saves. You can delete it when no command is running.
- **Other hard links to an archive keep the old flakes,** since a save puts a new file in the old
  one's place. A symbolic link leads to the new file.
- **A socket is refused as /dev/stdin,** with exit code 2. Some programs feed their children through
  one, so use a pipe or a file there.
- **`flock ARCHIVE` around an `add` waits forever,** since `add` needs that same lock. So do `pack`
  and a `resize` to another radius. They take turns by themselves, and need no wrapper.

## Speed
A winter of 5,000 flakes takes about 5 ms to pack, into 617 KB, and as long to unpack. These are the
times for 500,000 flakes of radius 40, on four cores with AVX-512, with the output sent to
/dev/null.

| Command | Time | Peak memory |
|-|-|-|
| `pack`, into 62 MB, with its syncs | 0.21 s | 10 MB |
| `rank` | 0.033 s | 7 MB |
| `unpack`, which draws 5.7 GB | 0.13 s | 6 MB |
| `unpack --flake` | 0.025 s | 4 MB |

Into a pipe or a file, `unpack` takes about 2 s, nearly all of it in the system's writes. Above a
radius of 126, flakes are grown a cell at a time, and above 500 they're drawn that way too, which is
several times slower for each cell. One flake of the largest radius takes 2.7 GB to pack, and each
core packs one at a time.

Adding 5,000 drawings to those 500,000 flakes takes under a second, and so does widening them all by
a ring. `add` reads about 100 MB of drawings a second, on one core. It holds the new flakes in
memory, packed, but neither their text nor the old archive. Adding one random drawing of the largest
radius was timed at six minutes and 5.5 GB.

Resizing those 500,000 flakes from radius 40 to 60, or back, takes 0.6 s and under 15 MB. Narrowing
from the largest radius takes 2.2 GB for each core.

## What's proved
The compiler proves these of the code that the program runs, for every radius, so long as memory
doesn't run out. The program works on a batch of flakes at a time, and what's said of packing and
resizing is proved for any one batch.

- **Every flake comes back cell for cell.** Any batch can be packed, and unpacks to the same flakes
  in the same order.
- **No other wedge leaves fewer flaws** under the same symmetry.
- **The symmetry that's kept is the smallest.** None of the other fifteen would write fewer bytes,
  and a tie goes to the earlier one in their table. The sizes that this choice and the ranking go by
  are the numbers of bytes written.
- **An archive that's cut at any byte is refused** as cut short when `rank` or `unpack` opens it,
  and a whole one passes that check. This supposes that the file can be read, and doesn't change
  while it's opened. The check goes by the size in the header, and `pack` puts the whole archive's
  size there, trusting the library's count of the bytes written.
- **`rank` and `unpack` print nothing** on standard output until the archive has passed its check.
  The part of it that checks the flakes accepts any batch that was packed.
- **No file can crash `rank`,** from opening it to printing the last row, unless it has 2^56 flakes.
  Nor can one crash any single step of `unpack`: opening, checking, unpacking or drawing.
- **The ranking has every flake that it's given, once and in order.** Cheaper flaws come first and
  lopsided flakes last, ties fall as NOTES.md says, and each row has its own flake's symmetry and
  flaws. A flake is read back with the symmetry and number of flaws that it was packed with.
- **Changing a flake's radius only adds or removes air.** All its ice stays where it was from the
  centre. A batch keeps its flakes in order, and at its own radius it keeps its bytes. It's refused
  if any ice would be lost, and never for a larger radius.
- **A flake that's widened can be narrowed again,** and is then the same flake.
- **A drawing's flake has ice just where its rows do,** once those have been read from the text.
- **`add` and `resize` check first, then save, then print.** Neither changes a file until its check
  of the archive has passed, and `add` has read its drawings. Neither prints on standard output
  until its save has succeeded, except that `resize` saves nothing if the archive has that radius
  already.
- **A save locks, and looks, before it renames.** `add` and `resize` take a lock before they read
  the archive that they rewrite, and look at it again between their last sync of the new one and its
  rename. `pack` takes a lock before any rename that could replace a file, unless the disk has no
  locks.

## What's only tested
No proof covers the rest. It's tried on chosen and generated cases, on a simulated machine, and by
scripts that run the built program.

**Symmetries**
- The sixteen symmetries are all that the grid has, and their table has the strongest first.
- The cells that vote together are the ones that a symmetry's turns and mirrors match up. Whole
  flakes are compared with a plain model in src/model.tests, which moves cells by their coordinates.
- Turning or mirroring a flake doesn't change what its flaws cost.

**Archives**
- Batches are joined into a file and split up again in order. That's tried on generated flakes read
  1 to 256 bytes at a time, and on 5,000 flakes through the built program.
- The checksum is right, the whole check accepts every sound archive, and it catches damage such as
  a flipped bit.
- The code that joins the steps of `unpack` doesn't crash. What those steps require of it is checked
  at run time.
- A pipe or a device gets the whole archive and nothing else, and a pipe that can't be an archive
  isn't read to its end.
- The same flakes make the same bytes by `pack`, by one add or by many, and after a resize to a
  larger radius and back.

**Growing, drawing and printing**
- Flakes are drawn as text, and the ranking's rows are printed, as plain versions would do it. The
  fast code for growing matches its plain version too. test/known_winters.sh has checksums of what
  the untuned program wrote.
- A lopsided flake's row shows no flaws.
- `add` and `resize` show the rows that `rank` would, and `add` leaves out just the old flakes.

**Adding and resizing**
- Every drawing is read and reaches the archive, however its lines end. A bad one is blamed on the
  line that a plain reader blames.
- `add` and `resize` refuse the archives that `rank` does, and save the same bytes as plain
  versions.
- Every smaller radius that has room for the ice is accepted, and a refusal names the right flake.

**Saving**
- A pack, an add or a resize happens whole or not at all. That's simulated under kills, power cuts
  and a failing disk, and the scripts kill real adds and resizes.
- The lock keeps other commands out, so commands that overlap act as if they ran one at a time, even
  on a missing archive. That's simulated with up to four at once. The scripts race sixteen real
  ones, and hold up real syncs and renames.
- The look before a rename notices a change. That's simulated with ten kinds of change before each
  file operation, and test/meanwhile.sh tries a real `mv`, `rm`, `cp` and `ln`.

In growing flakes, and in the rest of `pack`, `add`, `resize` and `grow`, indexes and arithmetic are
checked at run time.

## Working on the program
NOTES.md lists the rules that a change has to keep. To check one, run `stet prove --thorough` and
then `stet test --thorough --scripts`.

Start at src/main.stet, which has each command's steps. The archive's format is described at the top
of src/archive.stet, the words for flakes that are handled together in src/batches.stet, and the
ways of saving in src/saving.stet. The lemmas are in src/proofs/. A module's tests are beside it,
the tests of whole commands are in src/scenes/, and the scripts are in test/.
