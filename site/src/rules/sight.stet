// Which lamps can be seen from the ground.
import ./geometry { Spot, turn_between }
import ./lamps { Lamp, half_beam }
import ./terrain { Terrain, post_spacing }

part proofs/sight

// Millimeters from the sand to a hatchling's eye.
pub const eye_height = 30

// A lamp is hidden by its own hood, or by any land or wall that rises above the line to its bulb.
pub spec fn is_hidden(lamp: Lamp, from: Spot, terrain: Terrain) -> Bool {
  opaque

  is_hooded(lamp, from) or any part in 1..centimeters_between(from, lamp.at) {
    rises_above_line(lamp, from, terrain, part)
  }
}

// A line of sight has a point for each centimeter east or south, so it skips no spot on the map.
fn centimeters_between(from: Spot, to: Spot) -> Int {
  claim result >= (to.x - from.x).abs() and result >= (to.y - from.y).abs()

  max((to.x - from.x).abs(), (to.y - from.y).abs())
}

spec fn rises_above_line(lamp: Lamp, from: Spot, terrain: Terrain, part: Int) -> Bool {
  opaque

  require 0 < part < centimeters_between(from, lamp.at)

  parts = centimeters_between(from, lamp.at)
  eye = terrain.height(from) + eye_height
  ground = terrain.height(from.part_way(lamp.at, part, parts))
  ground * parts > eye * (parts - part) + lamp.height * part
}

// Most of a line runs well above the land, so it's taken a stretch at a time. Only a stretch that
// may graze the land is followed by the centimeter.
pub fn can_see(lamp: Lamp, from: Spot, terrain: Terrain) -> Bool {
  claim result == not is_hidden(lamp, from, terrain)

  if is_hooded(lamp, from) { return false }
  parts = centimeters_between(from, lamp.at)
  eye = terrain.height(from) + eye_height
  var first = 1
  while first < parts {
    last = min(first + post_spacing, parts) - 1
    if is_blocked(lamp, from, terrain, eye, first, last) { return false }
    first = last + 1
  }

  true
}

// Whether the land rises above the line at any of its points from `first` to `last`.
fn is_blocked(lamp: Lamp, from: Spot, terrain: Terrain, eye: Int, first: Int, last: Int) -> Bool {
  proved require 0 < first <= last < centimeters_between(from, lamp.at)
  proved require eye == terrain.height(from) + eye_height
  claim result == any part in first..=last { rises_above_line(lamp, from, terrain, part) }

  (parts, climb) = (centimeters_between(from, lamp.at), Int(lamp.height) - eye)
  ceiling =
    terrain.ceiling(from.part_way(lamp.at, first, parts), from.part_way(lamp.at, last, parts))
  if (ceiling - eye) * parts <= min(climb * first, climb * last) {
    proof a_line_above_the_ceiling_is_clear(lamp, from, terrain, ceiling, first, last)
    return false
  }

  for part in first..last + 1 {
    invariant every nearer in first..part { not rises_above_line(lamp, from, terrain, nearer) }

    ground = terrain.height(from.part_way(lamp.at, part, parts))
    if (ground - eye) * parts > climb * part {
      prove rises_above_line(lamp, from, terrain, part)
      return true
    }
  }

  false
}

fn is_hooded(lamp: Lamp, from: Spot) -> Bool {
  aim = lamp.hood else return false
  turn_between(aim, lamp.at.bearing_to(from)).abs() > half_beam
}

pub fn in_view(lamps: [Lamp], from: Spot, terrain: Terrain) -> List<Lamp> {
  claim result == lamps.filter(lamp => not is_hidden(lamp, from, terrain))

  lamps.filter(lamp => can_see(lamp, from, terrain))
}

// All the lamplight that reaches a spot.
pub fn light_at(lamps: [Lamp], at: Spot, terrain: Terrain) -> Int {
  in_view(lamps, at, terrain).sum(lamp => lamp.brightness_at(at))
}
