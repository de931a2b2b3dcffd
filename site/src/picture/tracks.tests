import ../rules/geometry { spot }

test "a track's mark lies at its start, faces its end, and has its lure's color" {
  inland = Mark.of(Track { from: spot(3000, 2200), to: spot(3000, 2213), lure: :terrace })
  expect inland.quad().center == vec2(30, 22) and inland.ink == srgb(0xd91f2b)
  expect (inland.quad().across - vec2(0, mark_reach)).length() < 0.001

  west = Mark.of(Track { from: spot(3000, 2200), to: spot(2987, 2200), lure: none })
  expect (west.quad().across - vec2(-mark_reach, 0)).length() < 0.001
  expect west.ink == srgb(seaward_ink)
}

test "the arrowhead is narrow in front and wide behind" {
  side: F32 = each(-1, 1)
  expect flippers(vec2(0.025, 0.03 * side)) < 0 and flippers(vec2(0.025, 0.09 * side)) > 0
  expect flippers(vec2(-0.025, 0.09 * side)) < 0 and flippers(vec2(-0.025, 0.03 * side)) > 0
}

test "each lamp's tracks have a color of their own" {
  inks = Source.all.map(ink) + [seaward_ink]
  expect Set.of(inks).size == inks.size
}
