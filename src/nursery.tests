import ./helpers { ModestRadius }

fn expect_plain_growth(seed: u64, radius: Radius, batch: Batch) {
  expected = List.filled_by(batch.count, i => growth.grow(seed, batch.first + i, radius))
  expect Nursery(seed, radius).list(batch) == expected
}

type FewFlakes = Int where 0 <= it <= 40

test "the nursery grows the plain version's flakes" (
  seed: u64,
  radius: ModestRadius,
  first: u32,
  count: FewFlakes,
) {
  expect_plain_growth(seed, radius, Batch { first, count })
}

test "it does so in every weather" {
  expect_plain_growth(1, each(0, 1, 2, 3, 12, 40), Batch { first: 0, count: 400 })
}

test "it does so when the stencils take several sheets, and on both sides of its limit" {
  expect_plain_growth(2, each(43, 44, 80, max_radius, max_radius + 1), Batch {
    first: 7,
    count: 19,
  })
}
