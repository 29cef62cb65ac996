# snowflake
Grows a winter's snowflakes on a hexagonal grid, stores each as one majority-voted wedge plus its
flaws, and ranks them by the bytes that those flaws take. Each flake is tried under all sixteen of
the grid's symmetries, from six mirrors down to none, and keeps the one that stores it smallest.

    stet build -o tmp/snowflake

    tmp/snowflake pack tmp/winter.snow --flakes 5000   # grow, save and rank a winter
    tmp/snowflake rank tmp/winter.snow                 # rank it again, from the archive
    tmp/snowflake unpack tmp/winter.snow --flake 882   # draw the winner; without --flake, draw all
    tmp/snowflake grow --flakes 2 --radius 16          # draw flakes without packing them

The ranking begins and ends like this:

    rank  flake  flaw bytes  flaws  wedge bytes  symmetry
       1    882           1      0           56  six mirrors
       2     89           3      1           56  six mirrors
    ...
    5000   4844           -      -          616  lopsided

`pack` and `grow` take `--flakes` (100 by default), `--radius` (40, which is 4,921 cells) and
`--seed` (1). With the same options, `grow` prints just what `unpack` does. The format is described
at the top of src/archive.stet.

## Speed
A winter of 5,000 flakes takes about 5 ms to pack, into 617 KB, and as long to unpack. These are the
times for 500,000 flakes of radius 40, on four cores with AVX-512, with the output sent to /dev/null.

| Command | Time | Peak memory |
|-|-|-|
| `pack`, into 62 MB, with its syncs | 0.21 s | 10 MB |
| `rank` | 0.033 s | 7 MB |
| `unpack`, which draws 5.7 GB | 0.13 s | 6 MB |
| `unpack --flake` | 0.025 s | 4 MB |

Into a pipe or a file, `unpack` takes about 2 s, nearly all of it in the system's writes. Above a
radius of 126, flakes are grown a cell at a time, and above 500 they're drawn that way too, which is
several times slower for each cell. One flake of the largest radius takes 2.7 GB to pack.

## What's proved
- Any archive, cut short at any byte, fails the check of its header and size as cut short. That's
  proved of an archive that's made in memory. That `pack` writes the same bytes to a file, and that
  a file's size reaches the check, are only tested.
- No input can crash the code that checks a header or a run of records, short of running out of
  memory. Each flaw that it reads is a cell of the grid, and none is listed twice. Cutting the file
  into those runs, and unfolding what was read, are only tested.
- In each vote among matching cells, the winner leaves no more flaws than the loser would. Which
  cells match, skipping the vote where they all agree, and putting the winners together as a wedge,
  are only tested.
- The search among the symmetries picks the smallest calculated size, and the test that lets six
  mirrors skip that search passes only if no other could be smaller. Counting the flaws for them,
  acting on their answers, and that the calculation agrees with the bytes written, are only tested.
- Flakes that tie share a standing. Sorting the standings loses none, puts cheaper flaws first, and
  puts lopsided ones last. Filing each flake under its standing, and printing the rows, are only
  tested.

## What's only tested
- Every flake comes back cell for cell. That's tried on generated flakes under every symmetry, on a
  lone cell in each place of a small grid, and on 5,000 flakes through the built program.
- No other wedge leaves fewer flaws. That's tried for every pattern that a set of matching cells can
  have, under every symmetry. Whole flakes are compared with a plain model in src/model.tests.
- The sixteen symmetries are all that the grid has, and turning or mirroring a flake doesn't change
  what its flaws cost.
- A flipped bit is refused, and a crash during `pack` leaves the old archive or the new one.
- The fast code for growing, folding, reading flaws, ranking and drawing gives the same answers as
  plain versions do. test/known_winters.sh has checksums of what the untuned program wrote.

Outside the checks of headers and records, indexes and arithmetic are checked at run time.
