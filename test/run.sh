#!/bin/sh
# Tests the output and exit codes of the built program.
set -eu
. "$(dirname "$0")/helpers.sh"

expect_exit 0 "$PROGRAM" pack winter.snow
mv out ranking
expect_exit 0 "$PROGRAM" rank winter.snow
cmp ranking out

# A device can't be saved as a file is, but gets the same bytes.
expect_exit 0 "$PROGRAM" pack /dev/null
cmp ranking out
"$PROGRAM" pack /dev/stdout 2> /dev/null | cat > piped
expect_exit 0 "$PROGRAM" rank piped
cmp winter.snow piped

head -c 1000 winter.snow > cut.snow
expect_failure 1 'cut short' rank cut.snow

# A large archive is read in pieces, and a pipe all at once.
expect_exit 0 "$PROGRAM" pack large.snow --flakes 50000
mv out ranking
cat large.snow | expect_exit 0 "$PROGRAM" rank /dev/stdin
cmp ranking out

head -c 5000000 large.snow > cut.snow
expect_failure 1 'cut short' unpack cut.snow

cp large.snow damaged.snow
printf 'thaw' | dd of=damaged.snow bs=1 seek=5000000 conv=notrunc 2> /dev/null
expect_failure 1 'checksum is wrong' unpack damaged.snow --flake 1

# A reader that leaves early stops all the cores, quietly.
{ "$PROGRAM" unpack large.snow 2> err || echo $? > code; } | head -n 1 > out
expect_text code 141
test ! -s err

# Output that can't be written is reported.
if [ -w /dev/full ]; then
  for command in rank unpack; do
    expect_lost_output 'the output is incomplete' "$command" large.snow
  done
fi

expect_failure 2 'no such file or folder' rank missing

expect_exit 0 "$PROGRAM" --help
expect_text out usage
