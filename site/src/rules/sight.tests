import math { tau }
import ./fixtures { lamp_at, with_mound }
import ./geometry { Bearing, inland, seaward, spot }

const nest = spot(3000, 2200)
const post = spot(3000, 3000)

test "a hood hides its lamp from everything outside the beam" {
  flat = Terrain()
  expect can_see(lamp_at(post), nest, flat)
  expect can_see(lamp_at(post, seaward), nest, flat)
  expect not can_see(lamp_at(post, inland), nest, flat)
  for edge in [205, 335] { expect can_see(lamp_at(post, edge), nest, flat) }
  for beyond in [204, 336] { expect not can_see(lamp_at(post, beyond), nest, flat) }
}

test "a dune hides a lamp only from the sand behind it" {
  dune = with_mound(spot(3000, 2600))
  expect not can_see(lamp_at(post), nest, dune)
  expect can_see(lamp_at(post), spot(3700, 2200), dune)
  expect can_see(lamp_at(post), spot(3000, 2600), dune)
  expect can_see(lamp_at(post), spot(3000, 2800), dune)
}

test "a dune that's far from the eye is too low to hide a lamp" {
  expect can_see(lamp_at(spot(3000, 2750)), spot(3000, 1400), with_mound(spot(3000, 2700)))
}

test "a building hides a lamp" {
  expect not can_see(lamp_at(spot(4200, 3960)), spot(4200, 2200), Terrain())
}

test "the corner of the beach bar hides the terrace lamp" {
  expect not can_see(lamp_at(spot(5000, 2990)), spot(6279, 1894), Terrain())
}

test "the light at a spot comes from the lamps in view, and fades with distance" {
  (open, shaded) = (lamp_at(post), lamp_at(post, inland))
  expect light_at([open, shaded], spot(3000, 2000), Terrain()) == 100
  expect light_at([open, open], spot(3000, 2000), Terrain()) == 200
  expect light_at([open], spot(3000, 2500), Terrain()) == 314
}

test "a hood's beam is 65 degrees to each side, whichever way it's aimed" (aim: Bearing) {
  lamp = lamp_at(spot(3600, 2000), aim)
  for aside in -179..=180 {
    radians = F64(aim + aside) * tau / 360.0
    (east, south) = (radians.cos() * 900.0, radians.sin() * 900.0)
    from = spot(3600 + east.to_int_clamped(-900, 900), 2000 + south.to_int_clamped(-900, 900))
    expect is_hooded(lamp, from) == (aside.abs() > 65)
  }
}

// The most millimeters by which the land rises above the line to a bulb, tried at every centimeter.
fn worst_obstruction(lamp: Lamp, from: Spot, terrain: Terrain) -> F64 {
  (east, south) = (lamp.at.x - from.x, lamp.at.y - from.y)
  steps = max(east.abs(), south.abs())
  eye = F64(terrain.height(from) + 30)
  var worst = -1e9
  for step in 1..steps {
    ground = terrain.height(spot(from.x + east * step / steps, from.y + south * step / steps))
    worst = max(worst, F64(ground) - eye - (F64(lamp.height) - eye) * F64(step) / F64(steps))
  }

  worst
}

test "a lamp is hidden just when the land rises above its line, however slightly" {
  var terrain = with_mound(spot(3000, 2600))
  for x in 3500..4200 by 10 { terrain.pile(spot(x, 2300 + x % 700 / 2)) }
  lamp = lamp_at(each(spot(3000, 3250), spot(4400, 2990), spot(1260, 860)))
  var hidden = 0, seen = 0
  for x in 2000..7000 by 97 {
    for y in 1500..2950 by 89 {
      is_obstructed = worst_obstruction(lamp, spot(x, y), terrain) > 1e-6
      expect can_see(lamp, spot(x, y), terrain) == not is_obstructed
      if is_obstructed { hidden += 1 } else { seen += 1 }
    }
  }

  expect hidden > 30 and seen > 200
}

test "a line of sight is exact between any two spots, over any dunes" (
  from: Spot,
  to: Spot,
  beside: [i8; 4],
) {
  // Each dune lies near the line, where it may or may not be in the way.
  var terrain = Terrain()
  for k, offset in beside {
    on_line = from.part_way(to, k + 1, 8)
    for _ in 0..5 {
      terrain.pile(spot(on_line.x + Int(offset) * 2, on_line.y + offset))
    }
  }

  lamp = lamp_at(to)
  expect can_see(lamp, from, terrain) == (worst_obstruction(lamp, from, terrain) < 1e-6)
}
