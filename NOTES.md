# Notes

## Rules that must always hold
1. Every flake comes back cell for cell, including the centre and the cells on a mirror line.
2. For the symmetry chosen, no other wedge could leave fewer flaws.
3. No other symmetry of the grid would store a flake in fewer bytes.
4. An archive that has been cut short is refused, and no damaged archive crashes the program.
5. The ranking has every flake once, cheapest flaws first, and a lopsided flake never passes for a
   perfect one.
6. A flake's flaws cost the same whichever way up it lies.
7. After an add, every flake, old or added, comes back cell for cell under its number, with nothing
   but air put around it.
8. An add happens whole or not at all, even if it's killed. Two adds at once never lose a flake.
9. The same flakes, in the same order and at the same final radius, make the same archive byte for
   byte, whether they came by `pack`, by one add or by many.
10. A resize only adds or removes air. Every flake keeps its number, its centre and all its ice.
11. A resize happens whole or not at all, even if it's killed, and never undoes an add or a pack.
12. An archive that `pack` or `add` made, resized to a larger radius and then back, is the same byte
    for byte.
13. An add that succeeds adds every drawing, and gives the same archive whichever way their lines
    end.
14. An add or a resize never writes over flakes that it didn't read, short of the limit in README.md.
15. Once an add has succeeded, no add or resize loses its flakes, however this program's commands
    overlap.

## Other rules
- A tied vote falls to air.
- If two symmetries store a flake in as many bytes, the stronger one is kept. If they're as strong,
  it's the earlier one in the table in src/symmetry.stet, even if the other's flaws cost less.
- A flake is lopsided if storing it whole is smaller than any symmetry. It ranks after all the
  others, in the archive's order, and shows no flaws.
- The ranking goes by the flaws' bytes, however weak the symmetry.
- Flaws that cost the same rank by the stronger symmetry, then fewer flaws, then the earlier flake.
- The flaws' bytes include their count, so a flawless flake costs 1 byte.
- A symmetry's name gives its first mirror line, in degrees anticlockwise from the horizontal.
- About one flake in four grows in uneven air, and has a weaker symmetry or none.
- A flake depends only on the seed, the radius and its number, which starts at 1.
- An archive's flakes share one radius, which the format limits to 65,535.
- A winter needn't fit in memory, apart from a few bytes for each flake, unless its archive goes
  through a pipe or a device. `add` also holds the new flakes, packed. If memory runs out, the exit
  code is 102.
- `pack` replaces a file that's already there. It, `add` and `resize` write a hidden file beside the
  archive as they go, so if one is killed, that file stays until the next save to the same name.
- `pack` refuses a folder or a path that leads nowhere before it grows any flakes. Given a named
  pipe, it waits for a reader.
- If the archive goes where standard output does, `pack`, `add` and `resize` print the ranking to
  standard error. If that goes there too, they print none. A terminal or /dev/null doesn't count.
- `add` checks the archive before it reads any drawings, and stops reading them at their first
  mistake. Spaces are ignored even inside the word `flake`, but a byte-order mark is a mistake.
- Once it has read its drawings, an `add` waits for any other that's saving or creating the same
  archive. A `pack` or a `resize` waits for such an add too, and all three wait for a `resize`.
- A `pack` that creates an archive waits for other saves to that name, and they wait for it. If a
  file comes to its name or goes from it while a `pack` works, it grows its flakes a second time.
- Once it has its turn, an `add` or a `resize` takes a `touch` of the archive for a change, but not
  a `chmod` or a new hard link. If the archive goes while `add` reads its drawings, it creates one.
- If `add` can't print its rows, the flakes stay added, and its message says so. They may also stay
  added if the disk fails in the save's very last step, once the new archive has its name. The same
  goes for `resize` and the new radius.
- If a flake has ice beyond the new radius, `resize` names the first such flake, exits with 2 and
  changes nothing. It never cuts ice, and has no option to.
- A `resize` to the radius that the archive has already saves nothing, so it waits for no other
  command, and works on a read-only archive.
- An archive is checked whole before any of it is printed. Extra bytes at its end are refused too.
- A pipe or a device that isn't an archive, or that runs past the size in its header, is refused
  within another 128 KB, even if it never ends.
- `unpack` reads the flakes again after that check. If the file has been overwritten in place
  meanwhile, it stops with exit code 2, and draws nothing that wasn't checked. A `pack` to the same
  name doesn't disturb it.
- A file of over 2^56 bytes counts as one that can't be read.
- `rank` reports what the archive stores, and doesn't hold the votes again.
- The exit code is 1 for a refused archive, 2 for a wrong request or a file that can't be read, and
  3 for a failed write or an archive that changed under an `add` or a `resize`. A closed pipe ends
  the program quietly, with 141.
