// What goes wrong on some nights of the season. Each trouble is placed so that its night can earn
// three stars, but not by the hoods and ridges that do on a quiet one.
import ./geometry { Bearing, Spot, seaward, spot }
import ./lamps { Source }

pub type Trouble =
  | lantern(at: Spot)
  | jammed(lamp: Source, facing: Bearing)
  | dead(lamp: Source)
  | strollers

pub table on_night(number: Size) -> List<Trouble> {
  3    => [:lantern(spot(3750, 2500))]
  4    => [:jammed(:garden, seaward)]
  6    => [:dead(:terrace)]
  7    => [:strollers]
  8    => [:lantern(spot(2100, 2520)), :jammed(:corner, 240)]
  else => []
}
