# Notes

## Open questions
- Should a weak symmetry count against a flake? The spec ranks by the bytes that the flaws take, so
  a flake that's flawless under one mirror outranks a six-fold one with a single flaw. It's built
  that way, and the ranking shows each flake's symmetry.

## Rules that must always hold
1. Every flake comes back cell for cell, including the centre and the cells on a mirror line.
2. For the symmetry chosen, no other wedge could leave fewer flaws.
3. No other symmetry of the grid would store a flake in fewer bytes.
4. An archive that has been cut short is refused, and no damaged archive crashes the program.
5. The ranking has every flake once, cheapest flaws first, and a lopsided flake never passes for a
   perfect one.
6. A flake's flaws cost the same whichever way up it lies.
