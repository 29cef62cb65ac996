# snowflake
Grows a winter's snowflakes on a hexagonal grid, stores each as one majority-voted wedge plus its
flaws, and ranks them by the bytes that those flaws take. Each flake is tried under all sixteen of
the grid's symmetries, from six mirrors down to none, and keeps the one that stores it smallest.

    stet build -o tmp/snowflake

    tmp/snowflake pack tmp/winter.snow --flakes 5000   # grow, save and rank a winter
    tmp/snowflake rank tmp/winter.snow                 # rank it again, from the archive
    tmp/snowflake unpack tmp/winter.snow --flake 882   # draw the winner; without --flake, draw all
    tmp/snowflake grow --flakes 2 --radius 16          # draw flakes without packing them
    tmp/snowflake add tmp/winter.snow mine.txt         # add your own flakes, and see how they rank
    tmp/snowflake resize tmp/winter.snow 60            # set its radius, and rank it afresh

The ranking begins and ends like this:

    rank  flake  flaw bytes  flaws  wedge bytes  symmetry
       1    882           1      0           56  six mirrors
       2     89           3      1           56  six mirrors
    ...
    5000   4844           -      -          616  lopsided

`pack` and `grow` take `--flakes` (100 by default), `--radius` (40, which is 4,921 cells) and
`--seed` (1). With the same options, `grow` prints just what `unpack` does. The format is described
at the top of src/archive.stet.

An archive can go through a pipe, as in `pack /dev/stdout | gzip` and `zcat | rank /dev/stdin`.
There `pack` prints its ranking to standard error.

## Adding your own flakes
`add ARCHIVE DRAWINGS` puts drawn flakes after the archive's own, or creates the archive. It prints
just the new flakes' rows of the ranking. This gathers a winter's winner:

    tmp/snowflake unpack tmp/winter.snow -f 882 | tmp/snowflake add tmp/best.snow /dev/stdin

A drawing is a line that starts with `flake`, and then a hexagon of `#` for ice and `.` for air. A
first row of R+1 cells gives it radius R. Spaces, tabs and blank lines are ignored. A line ends at a
newline, a carriage return, or a carriage return and then a newline, and a file may mix them.

    flake from the porch
      # . #
     . # # .
    # # # # .
     . # # .
      # . #

An archive's flakes all take the largest radius among them, so smaller ones get rings of air. If that
widens the old flakes, they're packed afresh, and may rank differently. A bad drawing is reported
with its line, and then nothing is added.

## Setting an archive's radius
`resize ARCHIVE RADIUS` gives an archive any radius from 0 to 65,535, and prints its whole ranking.
Use it to undo a drawing's wide margin of air, or to compare two archives' costs at one radius:

    tmp/snowflake resize tmp/winter.snow 40

Each flake keeps its number and its centre, and is packed afresh, so its symmetry and costs may
change. Only air is ever removed. If a flake has ice beyond the new radius, `resize` names that
flake, exits with 2 and leaves the archive as it was.

## If the archive changes meanwhile
`add` and `resize` only replace the archive that they read, as they read it. If it's moved, removed,
replaced or overwritten while they work, or a link to it is pointed elsewhere, they say that the
archive changed, exit with 3 and save nothing. A change that comes before their turn may instead
leave them working on what's there then.

**The limit:** they look once more after the new archive is on the disk, just before they rename it
into place. The system can't do both in one step, so another program's change in that last instant,
usually under a millisecond, is lost. So is what a program writes afterwards to the old file, if it
still has that open. They go by the file's identity, size, time of modification and last four bytes,
which are its checksum, and miss an edit that keeps all of those.

## Other limits
- **If an `add` fails with a disk error, look before you repeat it.** When a save's last sync fails,
  the new archive is already in place, but the message is the same as when nothing was saved. Run
  `rank` to see whether your flakes are there, or you may add them twice.
- **A killed save can leave a hidden file** beside the archive, with a name that ends in `.saving~`.
  The next save to the same name usually removes it. But if the killed save began beside another,
  its file can outlast later saves. You can delete it when no command is running.
- **Other hard links to an archive keep the old flakes,** since a save puts a new file in the old
  one's place. A symbolic link leads to the new file.
- **A socket is refused as /dev/stdin,** with exit code 2. Some programs feed their children through
  one, so use a pipe or a file there.
- **`flock ARCHIVE` around an `add` waits forever,** since `add` needs that same lock. So do `pack`
  and a `resize` to another radius. They take turns by themselves, and need no wrapper.

## Speed
A winter of 5,000 flakes takes about 5 ms to pack, into 617 KB, and as long to unpack. These are the
times for 500,000 flakes of radius 40, on four cores with AVX-512, with the output sent to /dev/null.

| Command | Time | Peak memory |
|-|-|-|
| `pack`, into 62 MB, with its syncs | 0.21 s | 10 MB |
| `rank` | 0.033 s | 7 MB |
| `unpack`, which draws 5.7 GB | 0.13 s | 6 MB |
| `unpack --flake` | 0.025 s | 4 MB |

Into a pipe or a file, `unpack` takes about 2 s, nearly all of it in the system's writes. Above a
radius of 126, flakes are grown a cell at a time, and above 500 they're drawn that way too, which is
several times slower for each cell. One flake of the largest radius takes 2.7 GB to pack, and each
core packs one at a time.

Adding 5,000 drawings to those 500,000 flakes takes under a second, and so does widening them all by
a ring. `add` reads about 100 MB of drawings a second, on one core. It holds the new flakes in memory,
packed, but neither their text nor the old archive. Adding one random drawing of the largest radius
was timed at six minutes and 5.5 GB.

Resizing those 500,000 flakes from radius 40 to 60, or back, takes 0.6 s and under 15 MB. Narrowing
from the largest radius takes 2.2 GB for each core.

## What's proved
These are proved of the fast code that the program runs, for every radius, short of running out of
memory. The lemmas are in src/proofs/.

The program works on flakes in batches, and the proofs about packing and resizing cover one batch.
Joining batches into a file, splitting it up again, keeping them in order, and the file's checksum
are only tested.

- **Every flake comes back cell for cell.** Any batch of flakes can be packed, and unpacks to the
  same flakes, in order. How they're then drawn as text is only tested.
- **No other wedge leaves fewer flaws** under the same symmetry. That the cells which vote together
  are the ones that the symmetry's turns and mirrors match up is only tested.
- **The symmetry that's kept is the smallest.** None of the other fifteen would write fewer bytes,
  and a tie goes to the earlier one in their table. The sizes that this choice and the ranking go by
  are the numbers of bytes written. That the table has the strongest first is only tested.
- **An archive that's cut at any byte is refused** as cut short when `rank` or `unpack` opens it, and
  a whole one passes that check. This supposes that the file can be read, and doesn't change while
  it's opened. The check goes by the size in the header, and `pack` puts the whole archive's size
  there, trusting the library's count of the bytes written.
- **Nothing is printed** on standard output by `rank` or `unpack` until the archive has passed its
  check. The part that checks the flakes accepts any batch that was packed. That the whole check
  accepts every sound archive, and catches damage such as a flipped bit, is only tested.
- **No file can crash `rank`,** from opening it to printing the last row, unless it has 2^56 flakes.
  For `unpack`, that's proved of each step: opening, checking, unpacking and drawing. The code that
  joins those steps is only tested, and what they require of it is checked at run time.
- **The ranking has every flake that it's given, once and in order.** Cheaper flaws come first and
  lopsided flakes last, ties fall as NOTES.md says, and each row has its own flake's symmetry and
  flaws. A flake is read back with the symmetry and number of flaws that it was packed with. Printing
  the rows is only tested. So is that `add` and `resize` show the rows that `rank` would, and which
  ones `add` leaves out.
- **Changing a flake's radius only adds or removes air.** All its ice stays where it was from the
  centre. A batch keeps its flakes in order, and at its own radius it keeps its bytes. It's refused
  if any ice would be lost, and never for a larger radius. That every smaller radius with room for
  the ice is accepted, and that a refusal names the right flake, are only tested.
- **A flake that's widened can be narrowed again,** and is then the same flake. That the archive is
  the same byte for byte is only tested.
- **A drawing's flake has ice just where its rows do.** Reading those rows from the text, and passing
  each flake on to the archive, are only tested.
- **`add` and `resize` check first, then save, then print.** Neither changes a file until its check
  of the archive has passed, and `add` has read its drawings. Neither prints on standard output
  until its save has succeeded, except that `resize` saves nothing if the archive has that radius
  already. Only this order is proved. What the checks catch and what's saved are only tested.
- **A save locks, and looks, before it renames.** `add` and `resize` take a lock before they read the
  archive that they rewrite, and look at it again between their last sync of the new one and its
  rename. `pack` takes a lock before any rename that could replace a file, unless the disk has no
  locks. Again only the order is proved. That the lock keeps other commands out, and that the look
  notices a change, are only tested.

## What's only tested
- The round trip through a real file. That's tried on generated flakes with pieces of 1 to 256
  bytes, and on 5,000 flakes through the built program.
- A pipe or a device gets the whole archive and nothing else, and a pipe that can't be an archive
  isn't read to its end (test/streams.sh).
- The sixteen symmetries are all that the grid has, and the right cells vote together. Whole
  flakes are compared with a plain model in src/model.tests, which moves cells by their coordinates.
- Turning or mirroring a flake doesn't change what its flaws cost.
- A lopsided flake's row shows no flaws.
- A flipped bit is refused, a crash during `pack` leaves the old archive or the new one, and two
  commands at once act as if one ran after the other.
- An add happens whole or not at all, under kills, power cuts and a failing disk, and adds at once
  all succeed and lose no flake, even if they race to create the archive. That's simulated, and
  test/add.sh tries real kills and sixteen adds at once.
- A resize happens whole or not at all under the same faults, and takes turns with adds, packs and
  other resizes. It makes the same bytes as a plain version. test/resize.sh tries real kills and
  races, and takes 500,000 flakes to a larger radius and back.
- Packs, adds and resizes that overlap on a missing archive act as if they ran one at a time. That's
  simulated with four at once, and test/slow_saves.sh holds up real syncs and renames.
- An add or a resize saves nothing over an archive that has changed. That's simulated with ten kinds
  of change before each file operation, and test/meanwhile.sh tries a real `mv`, `rm`, `cp` and `ln`.
- The same flakes make the same bytes by `pack`, by one add or by many.
- Every drawing is read, however its lines end, and a bad one is blamed on the line that a plain
  reader blames.
- The fast code for growing, for drawing and for laying out the ranking gives the same answers as
  plain versions do. test/known_winters.sh has checksums of what the untuned program wrote.

In growing flakes, and in the rest of `pack`, `add`, `resize` and `grow`, indexes and arithmetic are
checked at run time.
