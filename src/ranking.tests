import ./helpers { SmallRadius }
import ./record
import ./samples { Sample }
import ./wedge { Folded }

fn folded(symmetry: Symmetry, flaw_count: Size) -> Folded {
  Folded {
    symmetry,
    wedge: List.filled(wedge.size(symmetry, 9), u8(0)),
    flaws: List.filled_by(flaw_count, i => i),
  }
}

test "ties go to the stronger symmetry, then to fewer flaws, then to the earlier flake" {
  flakes = [
    folded(:lopsided, 0),
    folded(:full, 5),
    folded(:three_turns, 3),
    folded(:full, 4),
    folded(:full, 3),
    folded(:full, 3),
    folded(:mirror_90, 0),
  ]

  expect format(rank(Archive { radius: 9, flakes })).lines() == [
    "rank  flake  flaw bytes  flaws  wedge bytes  symmetry",
    "   1      7           1      0           18  one mirror at 90",
    "   2      5           5      3            4  six mirrors",
    "   3      6           5      3            4  six mirrors",
    "   4      4           5      4            4  six mirrors",
    "   5      3           5      3           12  three turns",
    "   6      2           6      5            4  six mirrors",
    "   7      1           -      -           34  lopsided",
  ]
}

test "each flake is listed once, with the bytes that it really takes" (
  samples: List<Sample>,
  radius: SmallRadius,
) {
  flakes = samples.map(sample => record.compress(sample.flake(radius)))
  ranked = rank(Archive { radius, flakes })
  expect ranked.map(entry => entry.number).sorted() == List.filled_by(flakes.size, i => i + 1)
  for entry in ranked {
    var bytes = List<u8>()
    record.write(edit bytes, flakes[entry.number - 1], radius)
    expect bytes.size == 1 + entry.wedge_bytes + entry.flaw_bytes
  }
}
