#!/bin/sh
# Tries `resize` at its real size, and with the pipes, links, locks and kills of a real machine.
set -eu
. "$(dirname "$0")/helpers.sh"

radius_of() {
  od -An -tu1 -j12 -N2 "$1" | awk 'NR == 1 { print $1 + 256 * $2 }'
}

# Takes a number of flakes, their radius and a larger one.
go_there_and_back() {
  "$PROGRAM" pack packed.snow -n "$1" -r "$2" > ranking
  cp packed.snow resized.snow
  timeout 30 "$PROGRAM" resize resized.snow "$3" > shown
  "$PROGRAM" rank resized.snow | cmp - shown
  test "$(radius_of resized.snow)" = "$3"
  timeout 30 "$PROGRAM" resize resized.snow "$2" > shown
  cmp ranking shown
  cmp packed.snow resized.snow
}

go_there_and_back 500000 40 60
go_there_and_back 3000 0 1
go_there_and_back 1 40 65535

# Only the last flake is too wide, so most of the new archive has been written by then.
"$PROGRAM" pack old.snow -n 100000 > /dev/null
mkdir late
cp old.snow late/winter.snow
"$PROGRAM" grow -n 1 -r 90 | "$PROGRAM" add late/winter.snow /dev/stdin > /dev/null
cp late/winter.snow before.snow
expect_failure 2 'flake 100001 has ice beyond radius 40' resize late/winter.snow 40
(ulimit -f 100 && expect_failure 3 'too large' resize late/winter.snow 91)
cmp before.snow late/winter.snow
test "$(ls -A late)" = winter.snow

# A kill leaves the old archive or the new one, and doesn't hold up the next resize.
cp old.snow new.snow
"$PROGRAM" resize new.snow 60 > expected
for delay in 0.01 0.02 0.04 0.08 0.16; do
  cp old.snow killed.snow
  timeout --foreground -s KILL "$delay" "$PROGRAM" resize killed.snow 60 > /dev/null || :
  cmp -s old.snow killed.snow || cmp new.snow killed.snow
  timeout 20 "$PROGRAM" resize killed.snow 60 > /dev/null
  cmp new.snow killed.snow
done

# Adds and resizes at once all succeed and lose no flake, though the resizes go through a link.
"$PROGRAM" pack shared.snow -n 2000 -r 10 > /dev/null
"$PROGRAM" grow -n 50 -r 10 > drawn
cp shared.snow alone.snow
ln -s shared.snow link.snow
for radius in $(seq 11 18); do
  { "$PROGRAM" add shared.snow drawn > /dev/null || touch failed; } &
  { "$PROGRAM" resize link.snow "$radius" > /dev/null || touch failed; } &
done

wait
test ! -e failed
for _ in $(seq 8); do "$PROGRAM" add alone.snow drawn > /dev/null; done
"$PROGRAM" resize link.snow 10 > /dev/null
cmp alone.snow shared.snow

# At its own radius, the archive isn't even replaced.
ln shared.snow same.snow
"$PROGRAM" resize link.snow 10 > /dev/null
test shared.snow -ef same.snow

mkfifo pipe
mkdir folder
ln -s missing.snow dangling
for name in pipe /dev/null /dev/zero folder folder/ missing.snow dangling; do
  expect_failure 2 "$name" resize "$name" 40
done

cat old.snow | expect_failure 2 /dev/stdin resize /dev/stdin 40
test ! -e missing.snow

# A ranking that can't be printed doesn't undo the resize, and none of it lands in the archive.
if [ -w /dev/full ]; then
  cp old.snow unprinted.snow
  expect_lost_output 'the archive was resized' resize unprinted.snow 60
  cmp new.snow unprinted.snow
fi

for _ in first again; do
  "$PROGRAM" resize old.snow 60 >> old.snow 2> shown
  cmp expected shown
  cmp new.snow old.snow
done
