#!/bin/sh
# Checks that an archive that has been stretched to 100 petabytes is reported, and isn't a crash.
set -eu
. "$(dirname "$0")/helpers.sh"

# Few disks allow such a file, but Linux's shared memory does. It takes up no room.
no_room="there's no place for a sparse file of 100 petabytes"
folder=$(mktemp -d /dev/shm/snowflake.XXXXXX) || skip "$no_room"
trap 'rm -r "$folder"' EXIT
"$PROGRAM" pack winter.snow > /dev/null
cp winter.snow "$folder/huge.snow"
truncate -s 100P "$folder/huge.snow" || skip "$no_room"

for command in rank unpack; do
  expect_failure 2 'too large' "$command" "$folder/huge.snow"
done
