#!/bin/sh
# Checks that a winter of the spec's size, and a few huge flakes, come back cell for cell in seconds.
set -eu

round_trip() {
  timeout 30 "$PROGRAM" pack winter.snow "$@" > ranking
  timeout 30 "$PROGRAM" unpack winter.snow > unpacked
  "$PROGRAM" grow "$@" > grown
  cmp grown unpacked
}

round_trip --flakes 5000 --radius 50
test "$(grep -c flake unpacked)" = 5000
test "$(wc -l < ranking)" -eq 5001
awk 'NR > 1 && $3 != "-" { print $3 }' ranking | sort -n -c
tail -n 1 ranking | grep -q lopsided

round_trip --flakes 4 --radius 1001
