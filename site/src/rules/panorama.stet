// The coarse picture that a hatchling has of its horizon, and the heading that it takes from it.
import ./geometry { Bearing, Spot, seaward, turn_between }
import ./lamps { Lamp, Source }
import ./sight
import ./terrain { Terrain }

pub const sector_count = 24
pub const sector_degrees = 360 / sector_count

// The open sky over the sea is the one natural beacon, and it's faint when there's little moon.
pub table Moon | title: Str      | percent_lit: Int | sea_glow: Int {
  full         | "Full moon"     | 100              | 125
  gibbous      | "Gibbous moon"  | 78               | 105
  half         | "Half moon"     | 50               | 90
  crescent     | "Crescent moon" | 22               | 75
  dark         | "New moon"      | 0                | 60
}

// One slice of the horizon. `darkness` is how much of it tall shapes fill, as a percentage, and
// `sky` is the natural light that gets past them. `glare` is its lamplight.
pub data Sector { darkness: Int, sky: Int, glare: Int = 0 }

// `lure` is the lamp that did most to decide the heading, if lamps have led it astray.
pub data Panorama { sectors: List<Sector>, heading: Bearing, lure: Source? }

pub fn seen_from(at: Spot, terrain: Terrain, lamps: [Lamp], moon: Moon) -> Panorama {
  with_lamps_in_view(at, terrain, sight.in_view(lamps, at, terrain), moon)
}

fn with_lamps_in_view(at: Spot, terrain: Terrain, in_view: [Lamp], moon: Moon) -> Panorama {
  var sectors =
    List.filled_by(sector_count, k => unlit_sector(at, k * sector_degrees, terrain, moon))
  natural_heading = most_inviting(sectors) * sector_degrees
  for lamp in in_view {
    sectors[sector_of(at.bearing_to(lamp.at))].glare += lamp.brightness_at(at) * 10
  }

  heading = most_inviting(sectors) * sector_degrees
  is_misled = turn_between(natural_heading, heading).abs() > 2 * sector_degrees
  Panorama {
    sectors,
    heading,
    lure: if is_misled { strongest_lure(in_view, at, heading) } else { none },
  }
}

fn sector_of(toward: Bearing) -> Int {
  (toward + sector_degrees / 2) / sector_degrees % sector_count
}

// A hatchling's eyes are poor, so it judges the skyline by the land at just these distances.
const skyline_distances = [50, 120, 230, 400, 650, 1000, 1500]

fn unlit_sector(at: Spot, toward: Bearing, terrain: Terrain, moon: Moon) -> Sector {
  eye = terrain.height(at) + sight.eye_height
  var darkness = 0
  for distance in skyline_distances {
    percent_slope = (terrain.height(at.moved(toward, distance)) - eye) * 10 / distance
    darkness = max(darkness, min(percent_slope, 100))
  }

  percent_sea = max(100 - turn_between(seaward, toward).abs(), 0)
  Sector { darkness, sky: moon.sea_glow * percent_sea * (100 - darkness) / 10_000 }
}

// How many sectors on each side of a heading count toward it.
const field_of_view = 3

// Light draws a hatchling and darkness repels it, most of all when they're straight ahead.
fn appeal(sectors: [Sector], ahead: Int) -> Int {
  var total = 0
  for aside in -field_of_view..=field_of_view {
    sector = sectors[(ahead + aside).floor_mod(sector_count)]
    total += (sector.sky + sector.glare - sector.darkness) * (field_of_view + 1 - aside.abs())
  }

  total
}

fn most_inviting(sectors: [Sector]) -> Int {
  claim 0 <= result < sector_count
  claim every other in 0..sector_count { appeal(sectors, other) <= appeal(sectors, result) }

  var best = 0
  for ahead in 1..sector_count {
    if appeal(sectors, ahead) > appeal(sectors, best) { best = ahead }
  }

  best
}

fn strongest_lure(in_view: [Lamp], at: Spot, heading: Bearing) -> Source? {
  in_view.max_by(lamp => pull(lamp, at, heading))?.source
}

// A lamp's share in a heading's appeal, which is nothing if it's outside the field of view.
fn pull(lamp: Lamp, at: Spot, heading: Bearing) -> Int {
  toward = sector_of(at.bearing_to(lamp.at)) * sector_degrees
  aside = turn_between(heading, toward).abs() / sector_degrees
  lamp.brightness_at(at) * max(field_of_view + 1 - aside, 0)
}
