# Notes

## Open questions
- Should a weak symmetry count against a flake? The spec ranks by the bytes that the flaws take, so
  a flake that's flawless under one mirror outranks a six-fold one with a single flaw. It's built
  that way, and the ranking shows each flake's symmetry. In 9 of 200 winters of 3,000 flakes, the
  winner lacked six mirrors. Ranking by the whole record's bytes would count it against them.
- Should a tie between equally strong symmetries go to the one with cheaper flaws? It goes by their
  table's order, which can cost a flake some places. Flake 440 of `-n 1000 -r 10 -s 10` keeps six
  turns and 36 bytes of flaws, where three mirrors would store it as small with 35. That's rare, and
  changing it would change some archives' bytes.

## Rules that must always hold
1. Every flake comes back cell for cell, including the centre and the cells on a mirror line.
2. For the symmetry chosen, no other wedge could leave fewer flaws.
3. No other symmetry of the grid would store a flake in fewer bytes.
4. An archive that has been cut short is refused, and no damaged archive crashes the program.
5. The ranking has every flake once, cheapest flaws first, and a lopsided flake never passes for a
   perfect one.
6. A flake's flaws cost the same whichever way up it lies.

## Other rules
- A tied vote falls to air.
- If two symmetries store a flake in as many bytes, the stronger one is kept. If they're as strong,
  it's the earlier one in the table in src/symmetry.stet.
- A flake is lopsided if storing it whole is smaller than any symmetry. It ranks after all the
  others, in the archive's order, and shows no flaws.
- Flaws that cost the same rank by the stronger symmetry, then fewer flaws, then the earlier flake.
- The flaws' bytes include their count, so a flawless flake costs 1 byte.
- A symmetry's name gives its first mirror line, in degrees anticlockwise from the horizontal.
- About one flake in four grows in uneven air, and has a weaker symmetry or none.
- A flake depends only on the seed, the radius and its number, which starts at 1.
- An archive's flakes share one radius, which the format limits to 65,535.
- A winter needn't fit in memory, apart from a few bytes for each flake, unless its archive goes
  through a pipe or a device. If memory runs out, the exit code is 102.
- `pack` replaces a file that's already there. It writes a hidden file beside it as it goes, so if
  it's killed, that file stays until the next `pack` to the same name.
- `pack` refuses a folder or a path that leads nowhere before it grows any flakes. Given a named
  pipe, it waits for a reader.
- If the archive goes where standard output does, `pack` prints the ranking to standard error. If
  that goes there too, it prints none. A terminal or /dev/null doesn't count.
- An archive is checked whole before any of it is printed. Extra bytes at its end are refused too.
- A pipe or a device that isn't an archive, or that runs past the size in its header, is refused
  within another 128 KB, even if it never ends.
- `unpack` reads the flakes again after that check. If the file has been overwritten in place
  meanwhile, it stops with exit code 2, and draws nothing that wasn't checked. A `pack` to the same
  name doesn't disturb it.
- A file of over 2^56 bytes counts as one that can't be read.
- `rank` reports what the archive stores, and doesn't hold the votes again.
- The exit code is 1 for a refused archive, 2 for a wrong request or a file that can't be read, and
  3 for a failed write. A closed pipe ends the program quietly, with 141.
