fn drawing(flake: Flake) -> Text {
  var text = ""
  flake.draw(line => text.add(line.utf8_lossy()))
  text
}

test "a drawing has north at the top and east on the right" {
  var flake = Flake.empty(2)
  for (q, r) in [(0, 0), (2, 0), (0, 1), (-1, -1)] { flake.flip(Cell { q, r }.number(2)) }
  expect drawing(flake).lines() == [
    "  . . .",
    " . . # .",
    ". . # . #",
    " # . . .",
    "  . . .",
  ]
}

test "the smallest flake is just its centre" {
  var flake = Flake.empty(0)
  flake.flip(0)
  expect drawing(flake) == "#\n"
  flake.flip(0)
  expect drawing(flake) == ".\n"
}
