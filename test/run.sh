#!/bin/sh
# Tests the output and exit codes of the built program, $PROGRAM. It runs in an empty folder.
set -eu

# Runs a command, saves what it prints in the files out and err, and checks its exit code.
expect_exit() {
  expected_code=$1
  shift
  code=0
  "$@" > out 2> err || code=$?
  if [ "$code" != "$expected_code" ]; then
    echo "$*: expected exit code $expected_code, but got $code: $(cat err)"
    exit 1
  fi
}

expect_text() {
  grep -qF -- "$2" "$1" || { echo "expected '$2' in $1, but got: $(cat "$1")"; exit 1; }
}

expect_exit 0 "$PROGRAM" pack winter.snow
mv out ranking
expect_exit 0 "$PROGRAM" rank winter.snow
cmp ranking out

# A device can't be saved as a file is, but gets the same bytes.
expect_exit 0 "$PROGRAM" pack /dev/null
cmp ranking out
"$PROGRAM" pack /dev/stdout 2> /dev/null | cat > piped
expect_exit 0 "$PROGRAM" rank piped
cmp winter.snow piped

head -c 1000 winter.snow > cut.snow
expect_exit 1 "$PROGRAM" rank cut.snow
expect_text err 'cut short'
test ! -s out

# A large archive is read in pieces, and a pipe all at once.
expect_exit 0 "$PROGRAM" pack large.snow --flakes 50000
mv out ranking
cat large.snow | expect_exit 0 "$PROGRAM" rank /dev/stdin
cmp ranking out

head -c 5000000 large.snow > cut.snow
expect_exit 1 "$PROGRAM" unpack cut.snow
expect_text err 'cut short'
test ! -s out

cp large.snow damaged.snow
printf 'thaw' | dd of=damaged.snow bs=1 seek=5000000 conv=notrunc 2> /dev/null
expect_exit 1 "$PROGRAM" unpack damaged.snow --flake 1
expect_text err 'checksum is wrong'
test ! -s out

# A reader that leaves early stops all the cores, quietly.
{ "$PROGRAM" unpack large.snow 2> err || echo $? > code; } | head -n 1 > out
expect_text code 141
test ! -s err

# Output that can't be written is reported.
if [ -w /dev/full ]; then
  for command in rank unpack; do
    expect_exit 3 sh -c '"$0" "$1" large.snow > /dev/full' "$PROGRAM" "$command"
    expect_text err 'the output is incomplete'
  done
fi

expect_exit 2 "$PROGRAM" rank missing
expect_text err 'no such file or folder'

expect_exit 0 "$PROGRAM" --help
expect_text out usage
