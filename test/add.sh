#!/bin/sh
# Tries `add` at its real size, and with the pipes, links, locks and kills of a real machine.
set -eu
. "$(dirname "$0")/helpers.sh"

# Adds 5,000 drawings to 500,000 flakes. The new rows are the ranking's, though its columns have
# outgrown their titles.
"$PROGRAM" pack large.snow -n 500000 > /dev/null
"$PROGRAM" grow -n 5000 -s 2 | timeout 20 "$PROGRAM" add large.snow /dev/stdin > shown
"$PROGRAM" rank large.snow | awk 'NR == 1 || $2 > 500000' | cmp - shown
test "$(wc -l < shown)" -eq 5001

# More drawings than `add` packs together, and larger ones than are drawn the fast way.
for winter in '-n 40000 -r 5' '-n 2 -r 700'; do
  rm -f added.snow
  "$PROGRAM" pack packed.snow $winter > ranking
  "$PROGRAM" unpack packed.snow | "$PROGRAM" add added.snow /dev/stdin | cmp - ranking
  cmp packed.snow added.snow
done

# Of many adds at once, none loses a flake, whether it names the archive or a link to it. The link
# leads nowhere at first. Each flake is told by how much ice it has.
ice_counts() {
  awk '/^flake/ { n++ } { ice[n] += gsub(/#/, "") } END { for (i in ice) print ice[i] }' | sort -n
}

ln -s shared.snow link.snow
for radius in $(seq 11 26); do "$PROGRAM" grow -n 50 -r "$radius" > "drawn$radius"; done
for radius in $(seq 11 26); do
  [ $((radius % 2)) = 0 ] && name=shared.snow || name=link.snow
  "$PROGRAM" add "$name" "drawn$radius" > "rows$radius" &
done

wait
cat drawn* | ice_counts > expected
"$PROGRAM" unpack shared.snow | ice_counts | cmp - expected
seq 800 > numbers
awk 'FNR > 1 { print $2 }' rows* | sort -n | cmp - numbers

# A missing archive is created where its link leads, as `pack` does.
rm shared.snow
"$PROGRAM" add link.snow drawn11 > /dev/null
test -L link.snow
test -s shared.snow

# A kill leaves the old archive or the new one, and doesn't hold up the next add.
"$PROGRAM" pack old.snow -n 100000 > /dev/null
"$PROGRAM" grow -n 1 -r 41 > wider
cp old.snow new.snow
"$PROGRAM" add new.snow wider > /dev/null
for delay in 0.01 0.02 0.04 0.08 0.16; do
  cp old.snow killed.snow
  timeout --foreground -s KILL "$delay" "$PROGRAM" add killed.snow wider > /dev/null || :
  if cmp -s old.snow killed.snow; then timeout 20 "$PROGRAM" add killed.snow wider > /dev/null; fi
  cmp new.snow killed.snow
done

mkfifo pipe
mkdir folder
for name in pipe /dev/null /dev/zero folder folder/; do
  expect_failure 2 "$name" add "$name" wider
done

cat old.snow | expect_failure 2 /dev/stdin add /dev/stdin wider
expect_failure 2 folder add none.snow folder
expect_failure 2 'line 1:' add none.snow /dev/zero
{ echo flake && yes '#' | tr -d '\n'; } 2> /dev/null |
  expect_failure 2 'line 2:' add none.snow /dev/stdin
expect_failure 3 none add none.snow/ wider
test ! -e none.snow

# Rows that can't be printed don't undo the add, and none land in the archive.
if [ -w /dev/full ]; then
  expect_lost_output 'the flakes were added' add old.snow wider
  cmp new.snow old.snow
fi

"$PROGRAM" add new.snow wider > expected
"$PROGRAM" add killed.snow wider >> killed.snow 2> shown
cmp expected shown
cmp new.snow killed.snow
