// The coarse picture that a hatchling has of its horizon, and the heading that it takes from it.
import ./geometry { Bearing, Spot, seaward, turn_between }
import ./lamps { Lamp, Source }
import ./sight
import ./terrain { Terrain }

part proofs/panorama

pub const sector_count = 24
pub const sector_degrees = 360 / sector_count

// The open sky over the sea is the one natural beacon, and it's faint when there's little moon.
pub table Moon | title: Str      | percent_lit: Int | sea_glow: Int {
  full         | "Full moon"     | 100              | 125
  gibbous      | "Gibbous moon"  | 78               | 105
  half         | "Half moon"     | 50               | 90
  crescent     | "Crescent moon" | 22               | 75
  dark         | "New moon"      | 0                | 60
}

// One slice of the horizon. `darkness` is how much of it tall shapes fill, as a percentage, and
// `sky` is the natural light that gets past them. `glare` is its lamplight.
pub data Sector { darkness: Int, sky: Int, glare: Int = 0 }

// `lure` is the lamp that did most to decide the heading, if lamps have led it astray.
pub data Panorama { sectors: List<Sector>, heading: Bearing, lure: Source? }

pub fn seen_from(at: Spot, terrain: Terrain, lamps: [Lamp], moon: Moon) -> Panorama {
  with_lamps_in_view(at, terrain, sight.in_view(lamps, at, terrain), moon)
}

// The glare that a lamp in view adds to a sector.
spec fn glare_in(sector: Int, lamp: Lamp, at: Spot) -> Int {
  if sector_of(at.bearing_to(lamp.at)) == sector { 10 * lamp.brightness_at(at) } else { 0 }
}

// How many sectors apart two are, the shorter way round.
spec fn apart(one: Int, other: Int) -> Int {
  min((one - other).abs(), sector_count - (one - other).abs())
}

// How much a sector counts toward a heading.
spec fn weight(ahead: Int, sector: Int) -> Int { max(field_of_view + 1 - apart(ahead, sector), 0) }

// A lamp's share in the attraction of a heading.
spec fn share(lamp: Lamp, at: Spot, ahead: Int) -> Int {
  weight(ahead, sector_of(at.bearing_to(lamp.at))) * lamp.brightness_at(at)
}

spec fn pulls_hardest(lamp: Lamp, in_view: [Lamp], at: Spot, heading: Bearing) -> Bool {
  ahead = heading / sector_degrees
  share(lamp, at, ahead) > 0
    and every other in in_view { share(other, at, ahead) <= share(lamp, at, ahead) }
}

fn with_lamps_in_view(at: Spot, terrain: Terrain, in_view: [Lamp], moon: Moon) -> Panorama {
  claim result.heading % sector_degrees == 0
    and is_choice(result.sectors, result.heading / sector_degrees)

  // The land and the moon set each sector's darkness and sky, and the lamps set its glare.
  spec unlit =
    range_list(0, sector_count).map(k => unlit_sector(at, k * sector_degrees, terrain, moon))
  claim every k, sector in result.sectors {
    sector.darkness == unlit[k].darkness
      and sector.sky == unlit[k].sky
      and sector.glare == in_view.sum(lamp => glare_in(k, lamp, at))
  }

  // There's a lure just when the lamps turn the heading by more than 30 degrees.
  claim every natural in 0..sector_count {
    if is_choice(unlit, natural) {
      (result.lure is not none) == (apart(natural, result.heading / sector_degrees) > 2)
    }
  }

  claim if result.lure is some(source) {
    any lamp in in_view {
      lamp.source == source and pulls_hardest(lamp, in_view, at, result.heading)
    }
  }

  var sectors =
    List.filled_by(sector_count, k => unlit_sector(at, k * sector_degrees, terrain, moon))
  natural_heading = most_inviting(sectors) * sector_degrees
  for done, lamp in in_view {
    invariant sectors.size == sector_count and every k, sector in sectors {
      sector.darkness == unlit[k].darkness
        and sector.sky == unlit[k].sky
        and sector.glare == in_view[..done].sum(earlier => glare_in(k, earlier, at))
    }

    sectors[sector_of(at.bearing_to(lamp.at))].glare += lamp.brightness_at(at) * 10
  }

  heading = most_inviting(sectors) * sector_degrees
  proof lamps_that_turn_it_pull_on_it(
    unlit,
    sectors,
    in_view,
    at,
    natural_heading / sector_degrees,
    heading / sector_degrees,
  )
  is_misled = turn_between(natural_heading, heading).abs() > 2 * sector_degrees
  Panorama {
    sectors,
    heading,
    lure: if is_misled { strongest_lure(in_view, at, heading) } else { none },
  }
}

fn sector_of(toward: Bearing) -> Int {
  claim 0 <= result < sector_count
  claim 2 * turn_between(result * sector_degrees, toward).abs() <= sector_degrees

  (toward + sector_degrees / 2) / sector_degrees % sector_count
}

// A hatchling's eyes are poor, so it judges the skyline by the land at just these distances.
const skyline_distances = [50, 120, 230, 400, 650, 1000, 1500]

// The slope from a hatchling's eye up to the land at some distance, as a percentage.
spec fn skyline(at: Spot, toward: Bearing, distance: Int, terrain: Terrain) -> Int {
  opaque

  require distance > 0

  (terrain.height(at.moved(toward, distance)) - terrain.height(at) - sight.eye_height) * 10
    / distance
}

fn unlit_sector(at: Spot, toward: Bearing, terrain: Terrain, moon: Moon) -> Sector {
  claim 0 <= result.darkness <= 100 and result.glare == 0

  // It's as dark as its steepest skyline, up to 45 degrees.
  claim every distance in skyline_distances {
    result.darkness >= min(skyline(at, toward, distance, terrain), 100)
  }

  claim result.darkness == 0 or any distance in skyline_distances {
    result.darkness <= skyline(at, toward, distance, terrain)
  }

  // There's only a glow toward the sea, and tall shapes block it.
  claim result.sky >= 0 and 100 * result.sky <= moon.sea_glow * (100 - result.darkness)
  claim if turn_between(seaward, toward).abs() >= 100 { result.sky == 0 }
  claim if toward == seaward and result.darkness == 0 { result.sky == moon.sea_glow }

  eye = terrain.height(at) + sight.eye_height
  var darkness = 0
  for distance in skyline_distances {
    percent_slope = (terrain.height(at.moved(toward, distance)) - eye) * 10 / distance
    prove percent_slope == skyline(at, toward, distance, terrain)
    darkness = max(darkness, min(percent_slope, 100))
  }

  percent_sea = max(100 - turn_between(seaward, toward).abs(), 0)
  Sector { darkness, sky: moon.sea_glow * percent_sea * (100 - darkness) / 10_000 }
}

// How many sectors on each side of a heading count toward it.
const field_of_view = 3

// Light draws a hatchling and darkness repels it, most of all when they're straight ahead.
spec fn attraction(sectors: [Sector], ahead: Int) -> Int {
  opaque

  require sectors.size == sector_count

  4 * net_light(sectors, ahead)
    + 3 * (net_light(sectors, ahead - 1) + net_light(sectors, ahead + 1))
    + 2 * (net_light(sectors, ahead - 2) + net_light(sectors, ahead + 2))
    + (net_light(sectors, ahead - 3) + net_light(sectors, ahead + 3))
}

spec fn net_light(sectors: [Sector], k: Int) -> Int {
  require sectors.size == sector_count

  sector = sectors[k.floor_mod(sector_count)]
  sector.sky + sector.glare - sector.darkness
}

// No heading is more attractive. Of any that tie, this is the first.
spec fn is_choice(sectors: [Sector], ahead: Int) -> Bool {
  sectors.size == sector_count
    and 0 <= ahead < sector_count
    and (every other in 0..sector_count {
      attraction(sectors, other) <= attraction(sectors, ahead)
    })
    and (every earlier in 0..ahead { attraction(sectors, earlier) < attraction(sectors, ahead) })
}

fn appeal(sectors: [Sector], ahead: Int) -> Int {
  proved require sectors.size == sector_count and 0 <= ahead < sector_count
  claim result == attraction(sectors, ahead)

  var total = 0
  for aside in -field_of_view..=field_of_view {
    sector = sectors[(ahead + aside).floor_mod(sector_count)]
    total += (sector.sky + sector.glare - sector.darkness) * (field_of_view + 1 - aside.abs())
  }

  total
}

fn most_inviting(sectors: [Sector]) -> Int {
  proved require sectors.size == sector_count
  claim is_choice(sectors, result)

  var best = 0
  for ahead in 1..sector_count {
    if appeal(sectors, ahead) > appeal(sectors, best) { best = ahead }
  }

  best
}

fn strongest_lure(in_view: [Lamp], at: Spot, heading: Bearing) -> Source? {
  in_view.max_by(lamp => pull(lamp, at, heading))?.source
}

// A lamp's share in a heading's appeal, which is nothing if it's outside the field of view.
fn pull(lamp: Lamp, at: Spot, heading: Bearing) -> Int {
  claim if heading % sector_degrees == 0 { result == share(lamp, at, heading / sector_degrees) }

  toward = sector_of(at.bearing_to(lamp.at)) * sector_degrees
  aside = turn_between(heading, toward).abs() / sector_degrees
  lamp.brightness_at(at) * max(field_of_view + 1 - aside, 0)
}
