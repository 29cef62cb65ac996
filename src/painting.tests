import ./helpers { SmallRadius }
import ./samples { Sample }

fn expect_plain_drawings(first_number: Int, flakes: [Flake], radius: Radius) {
  var expected = List<u8>()
  for index, flake in flakes {
    expected.extend("flake {first_number + index}\n")
    flake.draw(line => expected.extend(line))
  }

  painter = Painter.of(radius) else panic("the radius is small")
  var painted = List<u8>()
  painter.paint(edit painted, first_number, flakes)
  expect painted == expected
}

test "painting matches drawing" (first_number: u32, samples: List<Sample>, radius: SmallRadius) {
  expect_plain_drawings(first_number, samples.map(sample => sample.flake(radius)), radius)
}

test "painting matches drawing, in full and partial stacks of several rows" {
  radius = each(0, 1, 10, 16)
  flakes = List.filled_by(each(1, 16, 35), seed => {
    Sample { symmetry: :lopsided, seed: u16(seed), blemishes: [] }.flake(radius)
  })

  expect_plain_drawings(90, flakes, radius)
}
