# Notes

## Rules that must always hold
1. Every flake comes back cell for cell under its number, including the centre and the cells on a
   mirror line. An add or a resize only ever adds or removes air around it.
2. For the symmetry chosen, no other wedge could leave fewer flaws, and no other symmetry of the
   grid would store the flake in fewer bytes.
3. An archive that has been cut short is refused, and no damaged archive crashes the program.
4. The ranking has every flake once, cheapest flaws first, and a lopsided flake never passes for a
   perfect one.
5. A flake's flaws cost the same whichever way up it lies.
6. The same flakes, in the same order and at the same final radius, make the same archive byte for
   byte, whether they came by `pack`, by one add or by many, or were resized and then resized back.
7. An add that succeeds adds every drawing, and gives the same archive whichever way their lines
   end.
8. An add or a resize happens whole or not at all, even if it's killed. However this program's
   commands overlap, it never undoes another add or a pack. Nor does it write over any other flakes
   that it didn't read, short of the limit in README.md.

## Other rules

### Flakes and their ranking
- A tied vote falls to air.
- If two symmetries store a flake in as many bytes, the stronger one is kept. If they're as strong,
  it's the earlier one in the table in src/symmetry.stet, even if the other's flaws cost less.
- Flaws that cost the same rank by the stronger symmetry, then fewer flaws, then the earlier flake.
  Lopsided flakes keep the archive's order.
- `rank` reports what the archive stores, and doesn't hold the votes again.
- About one flake in four grows in uneven air, and has a weaker symmetry or none.
- A grown flake depends only on the seed, the radius and its number.

### Reading
- An archive with extra bytes at its end is refused.
- A pipe or a device that isn't an archive, or that runs past the size in its header, is refused
  within another 128 KB, even if it never ends.
- A file of over 2^56 bytes counts as one that can't be read.
- `unpack` reads the flakes again after it has checked the archive. If the file has been overwritten
  in place meanwhile, it stops with exit code 2, and draws nothing that wasn't checked. A `pack` to
  the same name doesn't disturb it.
- `add` checks the archive before it reads any drawings, and stops reading them at their first
  mistake. Spaces are ignored even inside the word `flake`, but a byte-order mark is a mistake.

### Saving
- `pack` replaces a file that's already there. It refuses a folder or a path that leads nowhere
  before it grows any flakes. Given a named pipe, it waits for a reader.
- `pack`, `add` and `resize` wait for each other when they save or create the same archive. An `add`
  only takes its turn once it has read its drawings, and if the archive has gone by then, it creates
  one.
- If a file comes to a `pack`'s name or goes from it while it works, it grows its flakes again.
- Once it has its turn, an `add` or a `resize` takes a `touch` of the archive for a change, but not
  a `chmod` or a new hard link.
- A `resize` to the radius that the archive has already saves nothing, so it waits for no other
  command, and works on a read-only archive.
- If several flakes have ice beyond the new radius, `resize` names the first.

### Output, memory and exit codes
- If the archive goes where standard output does, `pack`, `add` and `resize` print the ranking to
  standard error. If that goes there too, they print none. A terminal or /dev/null doesn't count.
- If `add` can't print its rows, the flakes stay added, and its message says so. The same goes for
  `resize` and the new radius.
- A winter needn't fit in memory, apart from a few bytes for each flake, unless its archive goes
  through a pipe or a device.
- The exit code is 1 for a refused archive, 2 for a wrong request or a file that can't be read, 3
  for a failed write, and 102 if memory runs out. A closed pipe ends the program quietly, with 141.
