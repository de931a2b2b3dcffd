// Things that several modules' tests set up.
import ./beach { Beach }
import ./geometry { Bearing, Spot }
import ./lamps { Lamp, Source }
import ./terrain { Terrain }

pub fn with_mound(center: Spot) -> Terrain {
  var terrain = Terrain()
  for _ in 0..60 { terrain.pile(center) }
  terrain
}

pub fn lamp_at(at: Spot, hood: Bearing? = none, source: Source = :garden) -> Lamp {
  Lamp { source, at, height: 3000, power: 100, hood }
}

pub fn smooth_beach() -> Beach { Beach { terrain: Terrain(), footprints: [], moon: :full } }
