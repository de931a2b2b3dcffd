// The paths that people need light on: down the pier, out of the beach bar, and along the
// promenade.
import ./geometry { Spot, spot }
import ./lamps { Lamp }
import ./sight
import ./terrain { Terrain }
import ./town { street_y }

pub const pier_end = spot(1100, 1000)
pub const bar_door = spot(6000, 2200)

// A street lamp gives this much light at ten meters.
const enough_light = 100

data Stretch { from: Spot, to: Spot }

const stretches: List<Stretch> = [
  Stretch { from: pier_end, to: spot(pier_end.x, street_y) },
  Stretch { from: bar_door, to: spot(bar_door.x, street_y) },
  Stretch { from: spot(880, street_y), to: spot(6440, street_y) },
]

// The places where the light is measured for the player, about a pace apart.
pub const checkpoints: List<Spot> = stretches.flat_map(stretch => {
  paces = stretch.from.distance(stretch.to) / 70
  List.filled_by(paces, pace => stretch.from.part_way(stretch.to, pace, paces))
})

pub fn includes(at: Spot) -> Bool {
  stretches.any(way => way.from.x <= at.x <= way.to.x and way.from.y <= at.y <= way.to.y)
}

pub fn is_dark(at: Spot, lamps: [Lamp], terrain: Terrain) -> Bool {
  sight.light_at(lamps, at, terrain) < enough_light
}

pub fn dark_checkpoints(lamps: [Lamp], terrain: Terrain) -> List<Spot> {
  checkpoints.filter(at => is_dark(at, lamps, terrain))
}
