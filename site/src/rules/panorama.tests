import ./fixtures { lamp_at, with_mound }
import ./geometry { inland, spot }
import ./lamps

const nest = spot(3000, 2200)
const post = spot(3000, 3000)

test "on a dark beach the sea is the brightest horizon, whatever the moon" (moon: Moon) {
  seen = seen_from(nest, Terrain(), [], moon)
  expect seen.heading == seaward and seen.lure is none
}

test "a lamp outshines the sea, and is named as the lure" {
  seen = seen_from(nest, Terrain(), [lamp_at(post)], :full)
  expect turn_between(inland, seen.heading).abs() <= 15
  expect seen.lure == :garden
  expect seen.sectors.find_where(sector => sector.glare > 0) == 6
}

test "of two lamps in view, the nearer is the lure" {
  near = lamp_at(spot(3300, 2800), source: :terrace)
  expect seen_from(nest, Terrain(), [lamp_at(post), near], :full).lure == :terrace
  expect seen_from(nest, Terrain(), [near, lamp_at(post)], :full).lure == :terrace
}

test "a far lamp loses to a full moon, and wins on a moonless night" {
  far = [lamp_at(spot(4700, 3000))]
  expect seen_from(nest, Terrain(), far, :full).lure is none
  expect seen_from(nest, Terrain(), far, :dark).lure == :garden
}

test "a hooded lamp, or one behind a dune, leaves no trace in the panorama" {
  (flat, dune) = (Terrain(), with_mound(spot(3000, 2600)))
  expect seen_from(nest, flat, [lamp_at(post, inland)], :dark) == seen_from(nest, flat, [], :dark)
  expect seen_from(nest, dune, [lamp_at(post)], :dark) == seen_from(nest, dune, [], :dark)
}

test "a tall, dark shape turns a hatchling aside, even from the sea" {
  seen = seen_from(nest, with_mound(spot(3000, 1970)), [], :full)
  expect seen.sectors[18].darkness > 70
  expect turn_between(seaward, seen.heading).abs() >= 45 and seen.lure is none
}

test "the lure is the lamp that it heads for, and not a brighter one off to the side" {
  // The hotel's sign looks brighter from here, but the hotel's dark bulk stands behind it.
  (at, terrain) = (spot(4186, 2516), Terrain())
  seen = seen_from(at, terrain, lamps.at_first, :full)
  [terrace, hotel] =
    lamps.at_first.filter(lamp => lamp.source is :terrace | :hotel) else panic("both are lit")
  expect hotel.brightness_at(at) > terrace.brightness_at(at) and sight.can_see(hotel, at, terrain)
  expect turn_between(seen.heading, at.bearing_to(terrace.at)).abs() < 8
  expect turn_between(seen.heading, at.bearing_to(hotel.at)).abs() > 52
  expect seen.lure == :terrace
}

test "a lamp that's close by draws a hatchling, from whichever side" {
  toward = each(0..36) * 10
  seen = seen_from(nest, Terrain(), [lamp_at(nest.moved(toward, 300))], :full)
  expect turn_between(toward, seen.heading).abs() <= 7
}

test "a dune darkens the horizon on its own side, and is never crawled toward" {
  side = each(0..sector_count)
  seen = seen_from(nest, with_mound(nest.moved(side * 15, 230)), [], :full)
  expect seen.sectors[side].darkness > 70 and seen.sectors[(side + 12) % 24].darkness < 60
  expect turn_between(side * 15, seen.heading).abs() >= 45
}
