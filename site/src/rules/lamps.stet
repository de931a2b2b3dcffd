// The town's lights.
import ./geometry { Bearing, Spot, spot }
import ./terrain { Terrain }

pub table Source | title: Str {
  pier           | "Pier lamp"
  boardwalk      | "Boardwalk lamp"
  bakery         | "Bakery lamp"
  market         | "Market lamp"
  garden         | "Garden lamp"
  terrace        | "Terrace lamp"
  corner         | "Corner lamp"
  bar            | "Beach bar lamp"
  hotel          | "Hotel sign"
  kiosk          | "Ice cream sign"
  lantern        | "Lantern"
  flashlight     | "Flashlights"
}

// A hood lets light out for this many degrees on each side of its aim.
pub const half_beam = 65

// `height` is the bulb's, in millimeters above the sea. `hood` is the way that the hood's opening
// faces, and is none for a bare light, which shines all round.
pub data Lamp {
  source: Source,
  at: Spot,
  height: u16,
  power: u8,
  hood: Bearing?,
  is_jammed: Bool = false,
}

pub fn Lamp.is_dead(self) -> Bool { @power == 0 }

fn street_lamp(source: Source, at: Spot, aim: Bearing) -> Lamp {
  Lamp { source, at, height: 3000, power: 100, hood: aim }
}

fn neon_sign(source: Source, at: Spot) -> Lamp {
  Lamp { source, at, height: 2700, power: 95, hood: none }
}

// The lamps as the town has left them, with no thought for turtles.
pub const at_first: List<Lamp> = [
  street_lamp(:pier, spot(1260, 860), 100),
  street_lamp(:boardwalk, spot(1220, 1900), 50),
  street_lamp(:bakery, spot(1330, 2990), 330),
  street_lamp(:market, spot(2330, 3250), 300),
  street_lamp(:garden, spot(3130, 2990), 320),
  street_lamp(:terrace, spot(5000, 2990), 240),
  street_lamp(:corner, spot(6200, 3250), 225),
  street_lamp(:bar, spot(5860, 2000), 130),
  neon_sign(:hotel, spot(4220, 3280)),
]

pub const kiosk_sign = neon_sign(:kiosk, spot(2660, 3280))

// Millimeters from the sand to a lantern's flame.
pub const lantern_height = 300

pub fn lantern(at: Spot, terrain: Terrain) -> Lamp {
  Lamp { source: :lantern, at, height: flame_height(at, terrain), power: 30, hood: none }
}

// The `height` of a lantern that stands here.
pub fn flame_height(at: Spot, terrain: Terrain) -> u16 { u16(terrain.height(at) + lantern_height) }

// How bright the lamp looks from a spot, if nothing is in the way. At ten meters, that's about its
// power.
pub fn Lamp.brightness_at(self, spot: Spot) -> Size {
  claim if @is_dead() { result == 0 }

  Int(@power) * 1_100_000 / (@at.distance_squared(spot) + 100_000)
}
