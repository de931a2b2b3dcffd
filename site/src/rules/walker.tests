import ./fixtures { lamp_at }
import ./geometry { Easting, Southing, inland, spot }

const start = spot(2000, 3120)
const door = spot(3600, 3120)

// The walker after some ticks, and the footprints that they've left.
fn walked(from: Spot, ticks: Size, lamps: [Lamp]) -> (Walker, List<Footprint>) {
  flat = Terrain()
  var walker = Walker(from, [door], 10), footprints = List<Footprint>()
  for tick in 0..ticks {
    if walker.walk(tick, lamps, flat) is some(footprint) { footprints.push(footprint) }
  }

  (walker, footprints)
}

expect walked(start, 10, []).0.at == start

test "a lit promenade takes a person home with no flashlight and no footprints" {
  (walker, footprints) = walked(start, 500, [lamp_at(spot(2800, 3000))])
  expect walker.is_home() and walker.at == door
  expect not walker.needed_flashlight and footprints.is_empty()
}

test "a flashlight comes on after three dark meters, and points ahead" {
  expect walked(start, 85, []).0.flashlight(Terrain()) is none
  expect walked(start, 86, []).0.flashlight(Terrain())?.hood == 0
}

test "the flashlight goes off under the next lamp, but isn't forgotten" {
  (walker, _) = walked(start, 210, [lamp_at(spot(2800, 3000), inland)])
  expect walker.flashlight(Terrain()) is none and walker.needed_flashlight
}

test "crossing the sand leaves a footprint at each pace, and needs no light" {
  (walker, footprints) = walked(spot(3600, 2000), 10 + 20 * ticks_per_pace, [])
  expect footprints.size == 20 and not walker.needed_flashlight
  expect footprints[0].at.x == 3613 and footprints[1].at.x == 3587
}

test "a pace leaves a footprint beside the person anywhere on the open sand" (
  x: Easting,
  y: Southing,
  heading: Bearing,
) {
  at = spot(x, y)
  footprint = Walker { ..Walker(at, [door], 0), heading, ticks_walked: ticks_per_pace }.footprint()
  if town.open_sand_around(at) >= 40 { expect footprint is not none }
  if town.open_sand_around(at) == 0 { expect footprint is none }
  if footprint is some(left) { expect left.at.is_within(14, at) and left.toward == heading }
}
