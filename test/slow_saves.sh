#!/bin/sh
# Overlaps two packs that create an archive with a resize and an add. strace holds up their system
# calls, as a slow disk or a busy machine would.
set -eu
. "$(dirname "$0")/helpers.sh"

strace -o /dev/null true 2> /dev/null || skip "strace can't be used here"

# Takes some system calls, how long the first of them is held up, and the program's arguments.
slowly() {
  calls=$1 delay=$2
  shift 2
  strace -f -o /dev/null -e "inject=$calls:delay_enter=$delay:when=1" "$PROGRAM" "$@" > /dev/null
}

"$PROGRAM" grow -n 1 -r 5 -s 7 > drawn
"$PROGRAM" add expected.snow drawn > /dev/null
"$PROGRAM" resize expected.snow 60 > /dev/null
"$PROGRAM" unpack expected.snow | tail -n +2 > expected

for calls in fsync /^rename; do
  rm -f winter.snow
  slowly "$calls" 500ms pack winter.snow -n 3 -s 2 &
  first_pack=$!
  sleep 0.2
  "$PROGRAM" pack winter.snow -n 1000 > /dev/null
  slowly "$calls" 1s resize winter.snow 60 &
  resize=$!
  wait "$first_pack"
  number=$("$PROGRAM" add winter.snow drawn | awk 'NR == 2 { print $2 }')
  wait "$resize" || complain "slow $calls: the resize didn't get its turn"

  "$PROGRAM" resize winter.snow 60 > /dev/null
  "$PROGRAM" unpack winter.snow -f "$number" | tail -n +2 | cmp -s - expected ||
    complain "slow $calls: the added flake was lost"
done
