#!/bin/sh
# Checks that an archive that has been stretched to 100 petabytes is reported, and isn't a crash.
set -eu

skip() {
  echo "there's no place for a sparse file of 100 petabytes" > "$SKIP_FILE"
  exit 0
}

# Few disks allow such a file, but Linux's shared memory does. It takes up no room.
folder=$(mktemp -d /dev/shm/snowflake.XXXXXX) || skip
trap 'rm -r "$folder"' EXIT
"$PROGRAM" pack winter.snow > /dev/null
cp winter.snow "$folder/huge.snow"
truncate -s 100P "$folder/huge.snow" || skip

for command in rank unpack; do
  code=0
  "$PROGRAM" "$command" "$folder/huge.snow" > out 2> err || code=$?
  [ "$code" = 2 ] || { echo "$command: expected exit code 2, but got $code: $(cat err)"; exit 1; }
  grep -q 'too large' err
  test ! -s out
done
