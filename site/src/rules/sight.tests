import ./fixtures { lamp_at, with_mound }
import ./geometry { inland, seaward, spot }

const nest = spot(3000, 2200)
const post = spot(3000, 3000)

test "a hood hides its lamp from everything outside the beam" {
  flat = Terrain()
  expect can_see(lamp_at(post), nest, flat)
  expect can_see(lamp_at(post, seaward), nest, flat)
  expect not can_see(lamp_at(post, inland), nest, flat)
  for edge in [205, 335] { expect can_see(lamp_at(post, edge), nest, flat) }
  for beyond in [204, 336] { expect not can_see(lamp_at(post, beyond), nest, flat) }
}

test "a dune hides a lamp only from the sand behind it" {
  dune = with_mound(spot(3000, 2600))
  expect not can_see(lamp_at(post), nest, dune)
  expect can_see(lamp_at(post), spot(3700, 2200), dune)
  expect can_see(lamp_at(post), spot(3000, 2600), dune)
  expect can_see(lamp_at(post), spot(3000, 2800), dune)
}

test "a dune that's far from the eye is too low to hide a lamp" {
  expect can_see(lamp_at(spot(3000, 2750)), spot(3000, 1400), with_mound(spot(3000, 2700)))
}

test "a building hides a lamp" {
  expect not can_see(lamp_at(spot(4200, 3960)), spot(4200, 2200), Terrain())
}

test "the light at a spot comes from the lamps in view, and fades with distance" {
  (open, shaded) = (lamp_at(post), lamp_at(post, inland))
  expect light_at([open, shaded], spot(3000, 2000), Terrain()) == 100
  expect light_at([open, open], spot(3000, 2000), Terrain()) == 200
  expect light_at([open], spot(3000, 2500), Terrain()) == 314
}
