# Reviews

## 2027-01-06, at 6dc5c01
Two bugs were found. Both lose flakes without a warning, and both need the archive's name to be given
to another file while `resize` or `add` runs. The pauses below suit four cores.

### Bug 1: moving a link during a resize or an add overwrites another archive

    snowflake pack a.snow -n 5000000 > /dev/null
    snowflake pack b.snow -n 3 -s 2
    ln -s a.snow current.snow
    snowflake resize current.snow 60 > /dev/null &
    sleep 0.4; ln -sfn b.snow current.snow; wait $!

**Right answer:** one of the two archives is resized, or the command fails and changes neither. Each
keeps its own flakes, since a resize only adds or removes air (NOTES.md, rule 10; for `add`, rule 7).

**What it did:** it exited with 0 and no message. b.snow's three flakes were gone, and it held
a.snow's 5,000,000 at radius 60. a.snow still had radius 40. An `add` of one drawing did the same,
and left b.snow with 5,000,001 flakes. Both failed this way with pauses of 0.3, 0.4 and 0.5 s, but
not 0.2 or 0.6 s. With 500,000 flakes, it takes a pause of 0.04 to 0.06 s.

### Bug 2: if the archive is moved aside, a resize or an add undoes a later pack and add

    snowflake pack winter.snow -n 500000 > /dev/null
    snowflake resize winter.snow 120 > /dev/null &
    sleep 0.4; mv winter.snow last-winter.snow
    snowflake pack winter.snow -n 3 -s 2
    printf 'flake\n#\n' > mine.txt; snowflake add winter.snow mine.txt
    snowflake rank winter.snow   # four flakes
    wait $!

**Right answer:** winter.snow keeps its four new flakes, whether or not the resize succeeds. A resize
"never undoes an add or a pack" (rule 11), and two adds at once never lose a flake (rule 8).

**What it did:** all three commands exited with 0, and the four flakes were gone, in five tries of
five. winter.snow held the old 500,000 at radius 120. An `add` of a drawing of radius 120, in place
of the resize, lost them too.

Likewise, an archive that `mv` puts in its place during a resize is overwritten, and one that's
removed comes back, both with exit code 0. One that `cp` overwrites is noticed and kept, with 3.

### For the owner to decide
These gaps are already named in README.md or NOTES.md. Each was tried, and could hurt a user.
- If the rows can't be printed (`> /dev/full`), `add` and `resize` exit with 3 though the archive has
  changed, where the tickets say that a failure leaves it as it was. The message says so, but a script
  that retries on 3 would add the flakes twice.
- Only air is cut, so one flake can block a resize. The usual winter of 5,000 can't go from radius 40
  to 39, because of flake 10. This is the open question in NOTES.md.
- A resize can take far more memory to undo than to do. Three flakes went from radius 40 to 65,535 in
  1.5 GB, and took 8.7 GB to come back. A smaller machine could be left unable to narrow them.
- Since carriage returns are ignored, drawings whose lines end in just a CR count as one caption.
  Alone they're refused, but before an ordinary drawing they're dropped with no message:
  `flake a\r#\rflake b\r.\rflake c\n#\n` adds one flake.

### What else was tried, and was right
- About 9,000 random adds and resizes against a separate model, with all sixteen symmetries and radii
  from 0 to 128: every cell, every row, each refusal, and the bytes after widening and narrowing.
- 400 flakes in all twelve positions, which cost the same in each.
- Every cut and every flipped bit of a small archive, through `rank`, `unpack`, `add` and `resize`.
  3,000 forged archives with right checksums crashed none of `rank`, `unpack` and `resize`.
- 5,627 races of two to six packs, adds and resizes, each of which matched some order of running them
  one at a time, and kills at 30 moments during and after a resize.
- 500,000 flakes to radius 60 or 120 and back, one flake from 40,000 to 65,535 and back, no flakes,
  and 100,000,001 of radius 0. `pack` matched `grow | add` at radii 0 to 2, 126, 127, 500 and 501.
- Odd radii, drawings and file names, links that stay put, pipes, and `unpack` piped into an `add` to
  the same archive.

## 2027-01-07, at f8a38eb
Three more bugs were found. Two lose flakes without a warning, and one wastes disk space. The code
hasn't changed since the last review, so bugs 1 and 2 still stand. The pauses suit four cores.

### Bug 3: a small archive that's overwritten during a resize or an add loses its new flakes

    snowflake pack winter.snow -n 1000 > /dev/null
    snowflake resize winter.snow 5000 > /dev/null &
    sleep 0.3; snowflake pack /dev/stdout -n 3 > winter.snow
    snowflake rank winter.snow   # three flakes
    wait $!

**Right answer:** winter.snow keeps its three new flakes, whether or not the resize succeeds. A resize
"never undoes an add or a pack" (NOTES.md, rule 11).

**What it did:** both commands exited with 0, and winter.snow held the old 1,000 flakes, in five
tries of five. An archive that `cp` put there was lost likewise, and an `add` of a drawing of radius
5,000 lost one too. Unlike in bugs 1 and 2, no name moves.

The last review says that a `cp` is noticed, but that depends on the old archive's size. With 1,200
flakes (142 KB), the resize exited with 3 and kept the copy. With 1,000 (119 KB), it didn't.

### Bug 4: if two packs create an archive at once, a resize or an add can undo a later add
Here strace holds up one sync for half a second, as a slow disk would. The archive mustn't exist yet.

    rm -f winter.snow; printf 'flake\n#\n' > mine.txt
    strace -f -o /dev/null -e inject=fsync:delay_exit=500ms:when=1 \
      snowflake pack winter.snow -n 3 -s 2 > /dev/null & slow=$!
    sleep 0.2; snowflake pack winter.snow -n 1000 > /dev/null
    snowflake resize winter.snow 5000 > /dev/null &
    wait $slow; snowflake add winter.snow mine.txt
    snowflake rank winter.snow   # four flakes
    wait

**Right answer:** the added flake is kept, since both packs had ended before the add began. A resize
never undoes an add (rule 11), and two adds at once never lose a flake (rule 8).

**What it did:** all the commands succeeded, and the add reported flake 4. Then winter.snow held just
the 1,000 flakes, in five tries of five. If the archive existed beforehand, the added flake was kept.

It also happened without strace, once in 848 tries. Packs of 30,000 and 33,000 flakes and an add of
one drawing of radius 300 were started within 15 ms. When both packs had ended, a second add reported
flake 33,001. All four exited with 0, and the archive ended with 30,001 flakes.

### Bug 5: a killed save's hidden file can outlast later saves

    timeout 1 snowflake pack winter.snow -n 50000000 &
    sleep 0.1; timeout 1 snowflake pack winter.snow -n 50000000; wait
    snowflake pack winter.snow -n 3; ls -lA

**Right answer:** no hidden file is left. NOTES.md says that it "stays until the next save to the same
name".

**What it did:** the second pack's hidden file, of about 90 MB, stayed through a later `pack`, `add`
and `resize`, in three tries of three. Ctrl-C on a `pack` that's waiting for a resize leaves one too.
Repeating these commands didn't pile up more of them.

### For the owner to decide
- If the save's last sync fails, `add` exits with 3 and the flakes stay added, as NOTES.md allows.
  But the message is only "the system reported an error", just as if nothing had been saved. So even
  a person who reads it may add the flakes twice.
- /dev/stdin is refused with 2 if it's a socket, which is how some programs feed their children.
- `flock winter.snow snowflake add winter.snow mine.txt` waits on its own wrapper's lock. It prints
  what it's waiting for, and doesn't end.
- An add through one hard link leaves the archive's other names with the old flakes, with no message.

### What else was tried, and was right
- 3,498 runs of `pack`, `add`, `resize`, `rank` and `unpack`, each with one file system call made to
  fail. None hung, left a broken archive or gave a wrong answer with exit code 0.
- SIGINT, SIGTERM and SIGHUP while saving, waiting and reading drawings, and low limits on file size
  and open files. The old archive stayed. An add and a resize kept its mode and owner.
- A 4.5 GB archive of 36,000,000 flakes through every command that takes one, and to radius 41 and
  back byte for byte, in about 100 MB of memory.
- A drawing of random cells at radius 65,535, which came back cell for cell. Adding it took six
  minutes and 5.5 GB, where README.md says "over a minute".
- 6,000 sound and spoilt drawing files against a separate reader: each cell, and each line blamed.
- Which flake a refused resize names when many batches have one, 1,000 times. One to four cores gave
  the same bytes.
- Drawings typed at a terminal, a terminal that hangs up, non-blocking pipes and closed streams.

Not tried: real power cuts, a user other than root, and a processor with other vector instructions.
