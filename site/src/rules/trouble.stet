// What goes wrong on some nights of the season. Each trouble is placed so that its night can earn
// three stars, but not by the hoods and ridges that do on a quiet one.
import ./evening { Evening }
import ./geometry { Bearing, Spot, seaward, spot }
import ./lamps { Lamp, Source }
import ./terrain { Terrain }

pub type Trouble =
  | lantern(at: Spot)
  | jammed(lamp: Source, facing: Bearing)
  | dead(lamp: Source)
  | strollers

pub table on_night(number: Size) -> List<Trouble> {
  3    => [:lantern(spot(3750, 2500))]
  4    => [:jammed(:garden, seaward)]
  6    => [:dead(:terrace)]
  7    => [:strollers]
  8    => [:lantern(spot(2100, 2520)), :jammed(:corner, 240)]
  else => []
}

// Brings the trouble on, at dusk.
pub fn Trouble.strike(self, edit town_lamps: List<Lamp>, edit tonight: Evening, terrain: Terrain) {
  match self {
    :lantern(at) => town_lamps.push(lamps.lantern(at, terrain))
    :jammed(source, facing) => jam(edit town_lamps, source, facing)
    :dead(source) => put_out(edit town_lamps, source)
    :strollers => tonight.add_strollers()
  }
}

fn jam(edit town_lamps: List<Lamp>, source: Source, facing: Bearing) {
  for edit lamp in town_lamps {
    if lamp.source == source and lamp.hood is not none {
      (lamp.hood, lamp.is_jammed) = (facing, true)
    }
  }
}

fn put_out(edit town_lamps: List<Lamp>, source: Source) {
  for edit lamp in town_lamps {
    if lamp.source == source { lamp.power = 0 }
  }
}
