# What the scripts share. Each runs in an empty folder, with the built program's path in $PROGRAM.

complain() {
  echo "$1"
  exit 1
}

skip() {
  echo "$1" > "$SKIP_FILE"
  exit 0
}

# Takes an exit code and a command. What the command prints is left in the files out and err.
expect_exit() {
  expected_code=$1
  shift
  code=0
  "$@" > out 2> err || code=$?
  [ "$code" = "$expected_code" ] ||
    complain "$*: expected exit code $expected_code, but got $code: $(cat err)"
}

# Takes a file, and some words that it should have.
expect_text() {
  grep -qF -- "$2" "$1" || complain "expected '$2' in $1, but got: $(cat "$1")"
}

# Takes an exit code, some words of the message, and the program's arguments. It may print nothing
# on standard output.
expect_failure() {
  failure_code=$1 words=$2
  shift 2
  expect_exit "$failure_code" timeout 20 "$PROGRAM" "$@"
  expect_text err "$words"
  [ ! -s out ] || complain "$*: it failed, but printed $(cat out)"
}

# Takes some words of the message, and the program's arguments. Its output goes to a full disk.
expect_lost_output() {
  words=$1
  shift
  expect_exit 3 sh -c '"$PROGRAM" "$@" > /dev/full' sh "$@"
  expect_text err "$words"
}
