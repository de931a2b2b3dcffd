// Which lamps can be seen from the ground.
import ./geometry { Spot, turn_between }
import ./lamps { Lamp, half_beam }
import ./terrain { Terrain, post_spacing }

// Millimeters from the sand to a hatchling's eye.
pub const eye_height = 30

// A lamp is hidden by its own hood, or by any land or wall that rises above the line to its bulb.
pub spec fn is_hidden(lamp: Lamp, from: Spot, terrain: Terrain) -> Bool {
  opaque

  is_hooded(lamp, from) or any part in 1..centimeters_between(from, lamp.at) {
    rises_above_line(lamp, from, terrain, part)
  }
}

// A line of sight has a point for each centimeter east or south, so it skips no spot on the map.
fn centimeters_between(from: Spot, to: Spot) -> Int {
  claim result >= (to.x - from.x).abs() and result >= (to.y - from.y).abs()

  max((to.x - from.x).abs(), (to.y - from.y).abs())
}

spec fn rises_above_line(lamp: Lamp, from: Spot, terrain: Terrain, part: Int) -> Bool {
  opaque

  require 0 < part < centimeters_between(from, lamp.at)

  parts = centimeters_between(from, lamp.at)
  eye = terrain.height(from) + eye_height
  ground = terrain.height(from.part_way(lamp.at, part, parts))
  ground * parts > eye * (parts - part) + lamp.height * part
}

pub fn can_see(lamp: Lamp, from: Spot, terrain: Terrain) -> Bool {
  claim result == not is_hidden(lamp, from, terrain)

  if is_hooded(lamp, from) { return false }
  parts = parts_between(from, lamp.at)
  eye = terrain.height(from) + eye_height
  for part in 1..parts {
    ground = terrain.height(from.part_way(lamp.at, part, parts))
    if (ground - eye) * parts > (Int(lamp.height) - eye) * part { return false }
  }

  true
}

fn is_hooded(lamp: Lamp, from: Spot) -> Bool {
  aim = lamp.hood else return false
  turn_between(aim, lamp.at.bearing_to(from)).abs() > half_beam
}

// A line of sight is tested about once for each row or column of posts that it crosses.
fn parts_between(from: Spot, to: Spot) -> Int {
  claim result * post_spacing > max((to.x - from.x).abs(), (to.y - from.y).abs())

  max((to.x - from.x).abs(), (to.y - from.y).abs()) / post_spacing + 1
}

pub fn in_view(lamps: [Lamp], from: Spot, terrain: Terrain) -> List<Lamp> {
  claim result == lamps.filter(lamp => not is_hidden(lamp, from, terrain))

  lamps.filter(lamp => can_see(lamp, from, terrain))
}

// All the lamplight that reaches a spot.
pub fn light_at(lamps: [Lamp], at: Spot, terrain: Terrain) -> Int {
  in_view(lamps, at, terrain).sum(lamp => lamp.brightness_at(at))
}
