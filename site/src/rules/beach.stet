// Everything that a hatchling can see or feel around it.
import ./geometry { Bearing, Spot }
import ./lamps { Lamp }
import ./panorama { Moon, Panorama }
import ./terrain { Terrain }

pub const footprint_radius = 17
const footprint_depth = 50

pub data Footprint { at: Spot, toward: Bearing }
pub data Beach { terrain: Terrain, footprints: List<Footprint>, moon: Moon }

pub fn Beach.is_in_footprint(self, at: Spot) -> Bool {
  claim result == any footprint in @footprints { at.is_within(footprint_radius, footprint.at) }

  @footprints.any(footprint => at.is_within(footprint_radius, footprint.at))
}

// The height of the surface that a hatchling lies on, in millimeters.
pub fn Beach.level(self, at: Spot) -> Int {
  claim if @is_in_footprint(at) {
    result < @terrain.height(at)
  } else {
    result == @terrain.height(at)
  }

  @terrain.height(at) - (if @is_in_footprint(at) { footprint_depth } else { 0 })
}

pub fn Beach.panorama(self, at: Spot, lamps: [Lamp]) -> Panorama {
  panorama.seen_from(at, @terrain, lamps, @moon)
}
