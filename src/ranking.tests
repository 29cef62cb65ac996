import unicode
import ./grid
import ./helpers { SmallRadius }
import ./record
import ./samples { Sample }

fn printed(flakes: [Summary], radius: Radius, unlisted: Size = 0) -> Text {
  var ranking = Ranking(radius), text = ""
  for batch in flakes.chunks(3) { ranking.add(batch) }
  ranking.print(unlisted, page => text.add(page.utf8_lossy()))
  text
}

// The plain version sorts the flakes themselves, and has the library lay out the table.
fn plainly_printed(flakes: [Summary], radius: Radius) -> Text {
  order = List
    .filled_by(flakes.size, i => i)
    .sorted_by(
      i => (
        flakes[i].symmetry == :lopsided,
        flaw_list.size(flakes[i].flaw_count, radius),
        -flakes[i].symmetry.copies(),
        flakes[i].flaw_count,
      )
    )

  var rows: List<List<Text>> = [["rank", "flake", "flaw bytes", "flaws", "wedge bytes", "symmetry"]]
  for place, index in order {
    flake = flakes[index]
    is_lopsided = flake.symmetry == :lopsided
    rows.push([
      "{place + 1}",
      "{index + 1}",
      if is_lopsided { "-" } else { "{flaw_list.size(flake.flaw_count, radius)}" },
      if is_lopsided { "-" } else { "{flake.flaw_count}" },
      "{wedge.size(flake.symmetry, radius)}",
      flake.symmetry.title,
    ])
  }

  unicode.format_table(rows, [:right, :right, :right, :right, :right])
}

fn folded(symmetry: Symmetry, flaw_count: Size) -> Summary { Summary { symmetry, flaw_count } }

test "ties go to the stronger symmetry, then to fewer flaws, then to the earlier flake" {
  flakes = [
    folded(:lopsided, 0),
    folded(:full, 5),
    folded(:three_turns, 3),
    folded(:full, 4),
    folded(:full, 3),
    folded(:full, 3),
    folded(:mirror_90, 0),
  ]

  expect printed(flakes, 9).lines() == [
    "rank  flake  flaw bytes  flaws  wedge bytes  symmetry",
    "   1      7           1      0           18  one mirror at 90",
    "   2      5           5      3            4  six mirrors",
    "   3      6           5      3            4  six mirrors",
    "   4      4           5      4            4  six mirrors",
    "   5      3           5      3           12  three turns",
    "   6      2           6      5            4  six mirrors",
    "   7      1           -      -           34  lopsided",
  ]
}

test "each flake is listed once, with the bytes that it really takes" (
  samples: List<Sample>,
  radius: SmallRadius,
) {
  flakes = samples.map(sample => record.compress(sample.flake(radius)))
  lines = printed(flakes.map(flake => Summary.of(flake)), radius).lines().map(line => "{line}")
  rows = lines[1..].map(line => line.words().map(word => word.to_int()))
  expect rows.filter_map(row => row[1]).sorted() == List.filled_by(flakes.size, i => i + 1)
  for row in rows {
    [_, some(number), flaw_bytes, _, some(wedge_bytes), ..] = row else panic("a row has numbers")
    var bytes = List<u8>()
    record.write(edit bytes, flakes[number - 1], radius)

    // A lopsided flake shows no flaws, and their count takes one byte.
    expect bytes.size == 1 + wedge_bytes + (flaw_bytes else 1)
  }
}

test "the ranking matches the plain version's" (picks: List<(Symmetry, u64)>, radius: Radius) {
  flakes = picks.map(((symmetry, pick)) => {
    folded(symmetry, Size(pick % u64(grid.cell_count(radius) + 1)))
  })

  expect printed(flakes, radius) == plainly_printed(flakes, radius)
}

test "the widest rows, and several pages of ties, match the plain version's" {
  widest = Symmetry.all.map(symmetry => folded(symmetry, grid.cell_count(65_535)))
  expect printed(widest, 65_535) == plainly_printed(widest, 65_535)

  many = List.filled_by(2500, i => folded(Symmetry.all[i * i % 16], i * 7 % 11))
  expect printed(many, 40) == plainly_printed(many, 40)
}

test "a lopsided flake shows no flaws and widens no column, even if its record lists some" {
  flakes = [folded(:lopsided, 1_000_000), folded(:mirror_0, 99_999)]
  expect printed(flakes, 1000) == plainly_printed(flakes, 1000)
  expect printed(flakes, 1000).lines()[2].words().list()[..4] == ["2", "1", "-", "-"]
}

test "leaving out the first flakes changes no other line" (picks: List<(Symmetry, u32)>, cut: u8) {
  flakes = picks.map(((symmetry, flaw_count)) => folded(symmetry, flaw_count))
  unlisted = Int(cut) % (flakes.size + 1)
  whole = printed(flakes, 65_535)
  kept = whole.lines().filter(line => {
    not (line.words().get(1)?.to_int() is some(number) and number <= unlisted)
  })

  expect printed(flakes, 65_535, unlisted).lines() == kept
  expect kept.size == 1 + flakes.size - unlisted
}

fn expect_number(number: Int, width: Size) {
  var out = [u8(0); 32]
  put_number(edit out, number, width)
  expect out[..width] == "{number}".pad_start(width).bytes
}

test "a number of any length is written at the right of its column" {
  for digits in 1..=17 {
    for width in digits..=19 {
      expect_number(10.pow(digits - 1), width)
      expect_number(10.pow(digits) - 1, width)
    }
  }

  // The two halves of a short number are worked out apart, so this tries all of each.
  for half in 1..10_000 { expect_number(half * 10_001, 8) }
}
