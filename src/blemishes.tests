import ./helpers { ModestRadius }

// A generator whose second draw is this one. The first chooses the number of attempts.
fn rigged(draw: u64) -> Rng {
  inverse_of_9: u64 = 0x8e38_e38e_38e3_8e39
  inverse_of_5: u64 = 0xcccc_cccc_cccc_cccd
  (a, b, _, d) = random.new(1).stand_in()
  next_b = (draw *% inverse_of_9).rotate_right(7) *% inverse_of_5
  rng = Rng.from_stand_in((a, b, next_b ^ a ^ b, d)) else panic("the state isn't all zeros")

  var trial = copy rng
  _ = trial.next()
  expect trial.next() == draw
  rng
}

// Neighbours differ often, so that most attempts show.
fn noise(radius: Radius) -> Flake {
  var flake = Flake.empty(radius), rng = random.new(2)
  for number in 0..grid.cell_count(radius) {
    if rng.below(2) == 0 { flake.flip(number) }
  }

  flake
}

fn expect_plain_blemishes(rngs: [Rng], radius: Radius) {
  clean = noise(radius)
  var flakes = List.filled(rngs.size, clean), attempts = List<Attempts>()
  Blemisher(radius).blemish(edit flakes, rngs, edit attempts)
  for lane, start in rngs {
    var expected = copy clean, rng = start
    growth.blemish(edit expected, edit rng)
    expect flakes[lane] == expected
  }
}

type Seeds = List<u64> where it.size <= group_size

test "the blemishes are the plain version's" (seeds: Seeds, radius: ModestRadius) {
  expect_plain_blemishes(seeds.map(seed => random.new(seed)), radius)
}

test "they are when a draw is rejected, or its low half carries into the answer" {
  // A radius of 40 draws columns below 81. Each of these is just past the start of one.
  column_size = u64.max_value() / 81
  carrying = List.filled_by(6, i => rigged(u64(30 + 4 * i) * column_size + (1 << 20)))
  expect_plain_blemishes(carrying + [rigged(0), random.new(3)], 40)
}
