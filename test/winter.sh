#!/bin/sh
# Checks that a winter of the spec's size, and a few huge flakes, come back cell for cell in seconds.
set -eu

round_trip() {
  timeout 30 "$PROGRAM" pack winter.snow "$@" > ranking
  timeout 30 "$PROGRAM" unpack winter.snow > unpacked
  "$PROGRAM" grow "$@" > grown
  cmp grown unpacked
}

round_trip --flakes 5000 --radius 50
test "$(grep -c flake unpacked)" = 5000
test "$(wc -l < ranking)" -eq 5001
awk 'NR > 1 && $3 != "-" { print $3 }' ranking | sort -n -c
tail -n 1 ranking | grep -q lopsided

round_trip --flakes 4 --radius 1001

# Past 99,999 flakes, the ranking's first two columns outgrow their titles.
"$PROGRAM" pack winter.snow --flakes 120000 --radius 9 > ranking
test "$(head -n 1 ranking)" = '  rank   flake  flaw bytes  flaws  wedge bytes  symmetry'
seq -f '%6.0f' 120000 > numbers
tail -n +2 ranking | cut -c 1-6 | cmp - numbers
tail -n +2 ranking | cut -c 9-14 | sort -n | cmp - numbers
