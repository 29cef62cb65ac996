#!/bin/sh
# Checks that a seed still gives the very bytes that it gave before the program was tuned.
set -eu
. "$(dirname "$0")/helpers.sh"

# Takes a checksum, and compares it with that of standard input.
expect_sum() {
  actual=$(cksum | cut -d ' ' -f 1)
  [ "$actual" = "$1" ] || complain "$2 of $winter: expected checksum $1, but got $actual"
}

# Takes the flakes, radius and seed, and the checksums of the archive, ranking and drawings.
expect_winter() {
  winter="--flakes $1 --radius $2 --seed $3"
  "$PROGRAM" pack winter.snow $winter | expect_sum "$5" "pack's ranking"
  expect_sum "$4" "the archive" < winter.snow
  "$PROGRAM" rank winter.snow | expect_sum "$5" "the ranking"
  "$PROGRAM" unpack winter.snow | expect_sum "$6" "the unpacked drawings"
  "$PROGRAM" grow $winter | expect_sum "$6" "the grown drawings"
}

expect_winter 20000 40 1 60813593 1877781857 3264906553
expect_winter 300 0 1 2729636334 930177701 4078627536
expect_winter 300 1 2 3463894381 3158337764 3015659734
expect_winter 300 2 3 2588944740 1472440410 70158405
expect_winter 3000 7 4 3552672366 835107398 3501898075
expect_winter 1001 43 18446744073709551615 4226448122 3413980921 3583074784
expect_winter 500 44 5 3904864907 279940683 793342084
expect_winter 200 120 6 4221568313 649732814 3884175357
expect_winter 200 121 7 374869004 2328272658 563895943
expect_winter 100 126 9 3897939741 3463182243 3593441424
expect_winter 100 127 10 1839205908 2682334568 2380214077
expect_winter 20 500 11 1387077477 2616950857 4196609647
expect_winter 30 700 8 141446905 2680306383 4266383808
