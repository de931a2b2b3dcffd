// Things that several modules' tests set up.
import json
import ./beach { Beach }
import ./evening { eggs_on }
import ./geometry { Bearing, Spot, spot }
import ./lamps { Lamp, Source }
import ./night { Night }
import ./season { Season }
import ./terrain { Terrain }
import ./ticks { ticks_per_second }

pub fn with_mound(center: Spot) -> Terrain {
  var terrain = Terrain()
  for _ in 0..60 { terrain.pile(center) }
  terrain
}

pub fn lamp_at(at: Spot, hood: Bearing? = none, source: Source = :garden) -> Lamp {
  Lamp { source, at, height: 3000, power: 100, hood }
}

pub fn smooth_beach() -> Beach { Beach { terrain: Terrain(), footprints: [], moon: :full } }

pub fn at_sunrise(take night: Night) -> Night {
  for _ in 0..150 * ticks_per_second { night.step() }
  expect night.sunrise is not none
  night
}

// These aims keep the paths lit, and the sand dark.
pub const path_aims: List<(Source, Bearing)> = [
  (:pier, 140), (:boardwalk, 140), (:bakery, 115), (:market, 140),
  (:garden, 115), (:terrace, 65), (:corner, 320), (:bar, 30),
]

// All that a night with no trouble needs: every hood along the paths, and a ridge before each sign.
pub fn shade_well(edit night: Night) {
  for (source, toward) in path_aims { night.turn_hood(source, toward) }
  for sign in night.lamps.filter(lamp => lamp.source is :hotel | :kiosk) {
    for x in -640..=640 by 12 { night.pile(spot(sign.at.x + x, 2800)) }
  }
}

// A save in which every hatchling of the first nights swam. Its hoods and dunes are the first
// dusk's.
pub fn flawless_season(nights: Size) -> Season {
  eggs = List.filled_by(nights, k => eggs_on(k + 1))
  outcomes = eggs.map(swimming => json.fill(`{"swimming":?,"waiting":0,"stars":3}`, swimming))
  record = if nights == season.night_count { eggs.sum() } else { 0 }
  json.decode<Season>(
    json.encode(Season.first()).replace(
      `"outcomes":[],"record":0`,
      "\"outcomes\":[{outcomes.join(",")}],\"record\":{record}",
    )
  )
}

// The dusk of a night, if each one before it was shaded well.
pub fn dusk_of(number: Size) -> Night {
  var night = Night.first()
  for _ in 1..number {
    shade_well(edit night)
    night = night.next()
  }

  night
}
