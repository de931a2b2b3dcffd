// Places and directions on the map, in whole numbers. Lengths are in centimeters. x runs east, and
// y runs south, from the sea toward the town.
import math { tau }

pub const map_width = 7200
pub const map_depth = 4000

pub type Easting = Int where 0 <= it < map_width
pub type Southing = Int where 0 <= it < map_depth
pub data Spot { x: Easting, y: Southing }

// Degrees clockwise from east.
pub type Bearing = Int where 0 <= it < 360

pub const inland: Bearing = 90
pub const seaward: Bearing = 270

// The spot on the map that's nearest to a point, which may be beyond its edge.
pub fn spot(x: Int, y: Int) -> Spot {
  Spot { x: x.clamp(0, map_width - 1), y: y.clamp(0, map_depth - 1) }
}

pub fn bearing(degrees: Int) -> Bearing { degrees.floor_mod(360) }

// The shorter way round from one bearing to another. Clockwise is positive.
pub fn turn_between(from: Bearing, to: Bearing) -> Int {
  claim -180 <= result < 180
  claim (from + result).floor_mod(360) == to

  (to - from + 180).floor_mod(360) - 180
}

type Thousandths = Int where -1000 <= it <= 1000

const cosines: List<Thousandths> = List.filled_by(
  360,
  degrees => ((F64(degrees) * tau / 360.0).cos() * 1000.0).round().to_int_clamped(-1000, 1000),
)

// The spot that's some way off along a bearing. It stops at the map's edge.
pub fn Spot.moved(self, toward: Bearing, length: Int) -> Spot {
  east = (cosines[toward] * length + 500).floor_div(1000)
  south = (cosines[bearing(toward - 90)] * length + 500).floor_div(1000)
  spot(@x + east, @y + south)
}

// The spot that's `part` out of `whole` of the way to another.
pub fn Spot.part_way(self, to: Spot, part: Int, whole: Int) -> Spot {
  require 0 < whole <= map_width, 0 <= part <= whole

  // It's within a centimeter of the exact point, each way.
  claim ((result.x - @x) * whole - (to.x - @x) * part).abs() < whole
    and ((result.y - @y) * whole - (to.y - @y) * part).abs() < whole

  spot(@x + (to.x - @x) * part / whole, @y + (to.y - @y) * part / whole)
}

// It's in the rectangle that has these two corners.
pub spec fn Spot.lies_between(self, one: Spot, other: Spot) -> Bool {
  min(one.x, other.x) <= @x <= max(one.x, other.x)
    and min(one.y, other.y) <= @y <= max(one.y, other.y)
}

pub proof fn part_way_goes_in_order(
  from: Spot,
  to: Spot,
  first: Int,
  part: Int,
  last: Int,
  whole: Int,
) {
  require 0 < whole <= map_width, 0 <= first <= part <= last <= whole
  claim from.part_way(to, part, whole)
    .lies_between(from.part_way(to, first, whole), from.part_way(to, last, whole))

  shares_go_in_order(to.x - from.x, first, part, whole)
  shares_go_in_order(to.x - from.x, part, last, whole)
  shares_go_in_order(to.y - from.y, first, part, whole)
  shares_go_in_order(to.y - from.y, part, last, whole)
}

proof fn shares_go_in_order(length: Int, less: Int, more: Int, whole: Int) {
  require 0 <= less <= more, whole > 0
  claim if length >= 0 {
    length * less / whole <= length * more / whole
  } else {
    length * less / whole >= length * more / whole
  }
}

pub fn Spot.distance_squared(self, to: Spot) -> Size {
  (to.x - @x) * (to.x - @x) + (to.y - @y) * (to.y - @y)
}

pub fn Spot.is_within(self, radius: Int, of: Spot) -> Bool {
  @distance_squared(of) <= radius * radius
}

pub fn Spot.distance(self, to: Spot) -> Size {
  F64(@distance_squared(to)).sqrt().to_int_clamped(0, map_width + map_depth)
}

pub fn Spot.bearing_to(self, to: Spot) -> Bearing {
  radians = F64(to.y - @y).atan2(F64(to.x - @x))
  bearing((radians * 360.0 / tau).round().to_int_clamped(-180, 180))
}

pub data Rectangle { left: Int, top: Int, right: Int, bottom: Int }

// How far a spot is outside the rectangle, which is 0 for one that's inside.
pub fn Rectangle.distance(self, to: Spot) -> Size {
  to.distance(spot(min(max(to.x, @left), @right), min(max(to.y, @top), @bottom)))
}
