import ./helpers { SmallRadius, all_cells, ice_of }
import ./samples { Sample }

fn drawing(flake: Flake) -> Text {
  var text = ""
  flake.draw(line => text.add(line.utf8_lossy()))
  text
}

test "a drawing has north at the top and east on the right" {
  var flake = Flake.empty(2)
  for (q, r) in [(0, 0), (2, 0), (0, 1), (-1, -1)] { flake.flip(Cell { q, r }.number(2)) }
  expect drawing(flake).lines() == [
    "  . . .",
    " . . # .",
    ". . # . #",
    " # . . .",
    "  . . .",
  ]
}

test "the smallest flake is just its centre" {
  var flake = Flake.empty(0)
  flake.flip(0)
  expect drawing(flake) == "#\n"
  flake.flip(0)
  expect drawing(flake) == ".\n"
}

test "a widened flake has its ice in the same cells" (
  sample: Sample,
  radius: SmallRadius,
  rings: SmallRadius,
) {
  flake = sample.flake(radius)
  wider = flake.resized(radius + rings)
  expect wider.radius == radius + rings and ice_of(wider) == ice_of(flake)
  expect wider.resized(radius) == flake
}

test "one cell of ice fits just the grids that reach its ring, and stays where it was" {
  for cell in all_cells(9) {
    var flake = Flake.empty(9)
    flake.flip(cell.number(9))
    for radius in 0..=10 {
      expect flake.fits(radius) == (cell.ring() <= radius)
      if flake.fits(radius) { expect ice_of(flake.resized(radius)) == [cell] }
    }
  }
}
