# Reviews

## 2027-01-06, at 6dc5c01
Two bugs were found. Both lose flakes without a warning, and both need the archive's name to be given
to another file while `resize` or `add` runs. The pauses below suit four cores.

### Bug 1: moving a link during a resize or an add overwrites another archive

    snowflake pack a.snow -n 5000000 > /dev/null
    snowflake pack b.snow -n 3 -s 2
    ln -s a.snow current.snow
    snowflake resize current.snow 60 > /dev/null &
    sleep 0.4; ln -sfn b.snow current.snow; wait $!

**Right answer:** one of the two archives is resized, or the command fails and changes neither. Each
keeps its own flakes, since a resize only adds or removes air (NOTES.md, rule 10; for `add`, rule 7).

**What it did:** it exited with 0 and no message. b.snow's three flakes were gone, and it held
a.snow's 5,000,000 at radius 60. a.snow still had radius 40. An `add` of one drawing did the same,
and left b.snow with 5,000,001 flakes. Both failed this way with pauses of 0.3, 0.4 and 0.5 s, but
not 0.2 or 0.6 s. With 500,000 flakes, it takes a pause of 0.04 to 0.06 s.

### Bug 2: if the archive is moved aside, a resize or an add undoes a later pack and add

    snowflake pack winter.snow -n 500000 > /dev/null
    snowflake resize winter.snow 120 > /dev/null &
    sleep 0.4; mv winter.snow last-winter.snow
    snowflake pack winter.snow -n 3 -s 2
    printf 'flake\n#\n' > mine.txt; snowflake add winter.snow mine.txt
    snowflake rank winter.snow   # four flakes
    wait $!

**Right answer:** winter.snow keeps its four new flakes, whether or not the resize succeeds. A resize
"never undoes an add or a pack" (rule 11), and two adds at once never lose a flake (rule 8).

**What it did:** all three commands exited with 0, and the four flakes were gone, in five tries of
five. winter.snow held the old 500,000 at radius 120. An `add` of a drawing of radius 120, in place
of the resize, lost them too.

Likewise, an archive that `mv` puts in its place during a resize is overwritten, and one that's
removed comes back, both with exit code 0. One that `cp` overwrites is noticed and kept, with 3.

### For the owner to decide
These gaps are already named in README.md or NOTES.md. Each was tried, and could hurt a user.
- If the rows can't be printed (`> /dev/full`), `add` and `resize` exit with 3 though the archive has
  changed, where the tickets say that a failure leaves it as it was. The message says so, but a script
  that retries on 3 would add the flakes twice.
- Only air is cut, so one flake can block a resize. The usual winter of 5,000 can't go from radius 40
  to 39, because of flake 10. This is the open question in NOTES.md.
- A resize can take far more memory to undo than to do. Three flakes went from radius 40 to 65,535 in
  1.5 GB, and took 8.7 GB to come back. A smaller machine could be left unable to narrow them.
- Since carriage returns are ignored, drawings whose lines end in just a CR count as one caption.
  Alone they're refused, but before an ordinary drawing they're dropped with no message:
  `flake a\r#\rflake b\r.\rflake c\n#\n` adds one flake.

### What else was tried, and was right
- About 9,000 random adds and resizes against a separate model, with all sixteen symmetries and radii
  from 0 to 128: every cell, every row, each refusal, and the bytes after widening and narrowing.
- 400 flakes in all twelve positions, which cost the same in each.
- Every cut and every flipped bit of a small archive, through `rank`, `unpack`, `add` and `resize`.
  3,000 forged archives with right checksums crashed none of `rank`, `unpack` and `resize`.
- 5,627 races of two to six packs, adds and resizes, each of which matched some order of running them
  one at a time, and kills at 30 moments during and after a resize.
- 500,000 flakes to radius 60 or 120 and back, one flake from 40,000 to 65,535 and back, no flakes,
  and 100,000,001 of radius 0. `pack` matched `grow | add` at radii 0 to 2, 126, 127, 500 and 501.
- Odd radii, drawings and file names, links that stay put, pipes, and `unpack` piped into an `add` to
  the same archive.
