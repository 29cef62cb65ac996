#!/bin/sh
# Changes an archive with real programs, while an `add` or a `resize` of it is stopped halfway.
set -eu
. "$(dirname "$0")/helpers.sh"

pid=
trap '[ -z "$pid" ] || kill -KILL "$pid"' EXIT

is_locked() { ! flock -n here/winter.snow true; }
is_being_written() { set -- here/.winter.snow.*; [ -s "$1" ]; }

# Takes an archive, a radius to bring it to, the name to call it by, and when to stop the command.
# On a busy machine, the command may get away, and is then started again.
stop_halfway() {
  [ "$command" = add ] && operand=radius$2 || operand=$2
  for _ in 1 2 3 4 5; do
    rm -rf here out err
    mkdir here
    cp "$1" here/winter.snow
    cp other.snow here/other.snow
    ln -s winter.snow here/current.snow
    "$PROGRAM" "$command" "here/$3" "$operand" > out 2> err &
    pid=$!
    until "$4" || [ -s out ] || [ -s err ]; do :; done
    kill -STOP "$pid" 2> /dev/null || :
    if "$4" && cmp -s "$1" here/winter.snow; then return; fi
    kill -CONT "$pid" 2> /dev/null || :
    wait "$pid" || complain "$command: $(cat err)"
  done

  complain "$command: it couldn't be stopped halfway"
}

# Lets the command go on, and takes the names that should be left.
expect_changed() {
  kill -CONT "$pid"
  code=0
  wait "$pid" || code=$?
  pid=
  wait
  [ "$code" = 3 ] && grep -q 'the archive changed' err || complain "$command: got $code: $(cat err)"
  test ! -s out
  [ "$(echo $(ls -A here))" = "$*" ] || complain "$command: it left $(ls -A here)"
}

"$PROGRAM" pack large.snow -n 300000 > /dev/null
"$PROGRAM" pack small.snow -n 1000 > /dev/null
"$PROGRAM" pack other.snow -n 3 -s 2 > /dev/null
for radius in 0 60 2000; do "$PROGRAM" grow -n 1 -r "$radius" > "radius$radius"; done
cp other.snow four.snow
"$PROGRAM" add four.snow radius0 > /dev/null

for command in resize add; do
  stop_halfway large.snow 60 current.snow is_locked
  ln -sfn other.snow here/current.snow
  expect_changed current.snow other.snow winter.snow
  cmp large.snow here/winter.snow
  cmp other.snow here/other.snow

  stop_halfway large.snow 60 winter.snow is_being_written
  mv here/winter.snow here/last.snow
  { "$PROGRAM" pack here/winter.snow -n 3 -s 2 && "$PROGRAM" add here/winter.snow radius0; } > rows &
  sleep 0.1
  expect_changed current.snow last.snow other.snow winter.snow
  cmp large.snow here/last.snow
  cmp four.snow here/winter.snow

  stop_halfway large.snow 60 winter.snow is_being_written
  mv here/other.snow here/winter.snow
  expect_changed current.snow winter.snow
  cmp other.snow here/winter.snow

  stop_halfway large.snow 60 winter.snow is_being_written
  rm here/winter.snow
  expect_changed current.snow other.snow

  for archive in 'small.snow 2000' 'large.snow 60'; do
    stop_halfway $archive winter.snow is_being_written
    cp other.snow here/winter.snow
    expect_changed current.snow other.snow winter.snow
    cmp other.snow here/winter.snow
  done
done
