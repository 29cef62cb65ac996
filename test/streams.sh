#!/bin/sh
# Sends archives through pipes, descriptors and devices, which the simulated machine doesn't have.
set -eu
. "$(dirname "$0")/helpers.sh"

"$PROGRAM" pack winter.snow > ranking

# Takes a line of shell that packs into the file "saved", and the ranking that it should show.
expect_saved() {
  rm -f saved
  sh -c "\"\$PROGRAM\" pack $1" > shown 2>&1 || complain "pack $1: $(cat shown)"
  cmp -s winter.snow saved || complain "pack $1: what's saved isn't the archive"
  cmp -s "$2" shown || complain "pack $1: what's shown isn't $2"
}

# Whatever it's called, and whichever streams lead to it too, the archive's place gets the archive
# and nothing else. The ranking is shown if there's a stream left for it.
: > nothing
for place in '> saved' '>> saved' '| cat > saved'; do
  for name in /dev/stdout /dev/fd/1; do
    expect_saved "$name $place" ranking
  done
done

for name in saved /dev/stdout /dev/fd/1 /dev/fd/3; do
  expect_saved "$name > saved 3>&1" ranking
  expect_saved "$name > saved 3>&1 2>&1" nothing
done

for name in saved /dev/stderr /dev/fd/3; do
  expect_saved "$name 2> saved 3>&2" ranking
done

for name in /dev/stdout /dev/stderr /dev/fd/3; do
  expect_saved "$name 2>&1 3>&1 | cat > saved" nothing
done

# Nothing is read back from /dev/null, so the ranking needn't keep out of it.
"$PROGRAM" pack /dev/null > /dev/null 2> shown
cmp nothing shown

# A reader that leaves early ends the program quietly, whichever output it was reading.
expect_quiet_end() {
  { sh -c "\"\$PROGRAM\" $1; echo \$? > code" 2> err; } | head -c 1 > /dev/null
  [ "$(cat code err)" = 141 ] || complain "$1: expected a quiet 141, but got $(cat code err)"
}

expect_quiet_end 'pack /dev/stdout -n 50000'
expect_quiet_end 'pack /dev/fd/3 -n 50000 3>&1 > /dev/null'
expect_quiet_end 'pack /dev/stdout -n 50000 2>&1 > large.snow'
expect_quiet_end 'pack large.snow -n 50000'
expect_quiet_end 'rank large.snow'
expect_quiet_end 'unpack large.snow'
expect_quiet_end 'grow -n 50000'
expect_quiet_end 'grow -r 501'

# A place that can't take the archive is refused before a winter is grown for it. This one would
# take hours, though little memory before it's stopped.
expect_early_refusal() {
  expect_exit 3 timeout 10 "$PROGRAM" pack "$1" -n 100000000 -r 500
  cmp nothing out
}

mkdir folder
too_long=$(printf '%0300d' 0)
for name in folder folder/ folder/. folder/.. missing/ missing/x winter.snow/ winter.snow/x \
  "$too_long" /dev /dev/fd/999; do
  expect_early_refusal "$name"
done

# A pipe isn't refused at all, whatever it's called.
expect_saved '/dev/fd/3 3>&1 >&2 | cat > saved' ranking
mkfifo pipe
expect_saved 'pipe & timeout 10 cat pipe > saved; wait $!' ranking

# Takes a file, and the refusal that it earns when 50 MB follow it down a pipe. They might as well
# never end, so the program mustn't wait for them.
expect_rest_unread() {
  for command in rank unpack; do
    { cat "$1" && head -c 50000000 /dev/zero && : > drained; } 2> /dev/null |
      expect_failure 1 "$2" "$command" /dev/stdin
    [ ! -e drained ] || complain "$command $1: read the whole pipe before refusing it"
  done
}

expect_rest_unread ranking "isn't a snowflake archive"
expect_rest_unread nothing "isn't a snowflake archive"

# Nor does it read far past the size that a header gives, however small or large that is.
printf SNO1 > sizeless.snow
head -c 1000 large.snow > cut.snow
for name in sizeless.snow cut.snow winter.snow large.snow; do
  expect_rest_unread "$name" "more data after the archive's end"
done

# Wherever a pipe ends, it gets the answer that a file of the same bytes does.
size=$(wc -c < large.snow)
for kept in 0 3 13 14 17 18 131071 131072 131073 $((size - 1)) "$size" $((size + 1)); do
  cat large.snow winter.snow | head -c "$kept" > start.snow
  "$PROGRAM" rank /dev/stdin < start.snow > expected 2>&1 || echo $? >> expected
  cat start.snow | "$PROGRAM" rank /dev/stdin > shown 2>&1 || echo $? >> shown
  cmp expected shown
done
