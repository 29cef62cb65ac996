# snowflake
Grows a winter's snowflakes on a hexagonal grid, stores each as one majority-voted wedge plus its
flaws, and ranks them by the bytes that those flaws take. Each flake is tried under all sixteen of
the grid's symmetries, from six mirrors down to none, and keeps the one that stores it smallest.

    stet build -o tmp/snowflake

    tmp/snowflake pack tmp/winter.snow --flakes 5000   # grow, save and rank a winter
    tmp/snowflake rank tmp/winter.snow                 # rank it again, from the archive
    tmp/snowflake unpack tmp/winter.snow --flake 882   # draw the winner; without --flake, draw all
    tmp/snowflake grow --flakes 2 --radius 16          # draw flakes without packing them

The ranking begins and ends like this:

    rank  flake  flaw bytes  flaws  wedge bytes  symmetry
       1    882           1      0           56  six mirrors
       2     89           3      1           56  six mirrors
    ...
    5000   4844           -      -          616  lopsided

`pack` and `grow` take `--flakes` (100 by default), `--radius` (40, which is 4,921 cells) and
`--seed` (1). With the same options, `grow` prints just what `unpack` does. On four cores, 5,000
flakes take about 0.03 s to grow and pack, into 617 KB, and 0.25 s to unpack and draw. The format is
described at the top of src/archive.stet.

## What's proved
- Any archive, cut short at any byte, is refused as cut short.
- No input can crash the archive's decoder, short of running out of memory. Each flaw that it reads
  is a cell of the grid, and none is listed twice. Unfolding what it read is only tested.
- In each vote among matching cells, the winner leaves no more flaws than the loser would. Which
  cells match, and putting the winners together as a wedge, are only tested.
- The symmetry that's chosen has the smallest calculated size. That the calculation agrees with the
  bytes written is only tested.
- Sorting the ranking loses no flake, puts cheaper flaws first, and puts lopsided flakes last.
  Filling in and printing its rows are only tested.

## What's only tested
- Every flake comes back cell for cell. That's tried on generated flakes under every symmetry, on a
  lone cell in each place of a small grid, and on 5,000 flakes through the built program.
- No other wedge leaves fewer flaws. That's tried for every pattern that a set of matching cells can
  have, under every symmetry. Whole flakes are compared with a plain model in src/model.tests.
- The sixteen symmetries are all that the grid has, and turning or mirroring a flake doesn't change
  what its flaws cost.
- A flipped bit is refused, and a crash during `pack` leaves the old archive or the new one.

Outside the decoder, indexes and arithmetic are checked at run time.
