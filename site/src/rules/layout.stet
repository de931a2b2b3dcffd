// The dunes and the hoods, which are all that one night hands on to the next.
import ./geometry { Bearing }
import ./lamps { Lamp, Source }
import ./terrain { Dunes, Terrain }

pub data Hood { source: Source, aim: Bearing }
pub data Layout { dunes: Dunes, hoods: List<Hood> }

pub fn Layout.of(terrain: Terrain, town_lamps: [Lamp]) -> Layout {
  Layout {
    dunes: terrain.dunes,
    hoods: town_lamps.filter_map(lamp => Hood { source: lamp.source, aim: try lamp.hood }),
  }
}
