// A stretch of a line of sight needn't be followed if both of its ends are above all the land
// there.
part of sight

proof fn a_line_above_the_ceiling_is_clear(
  lamp: Lamp,
  from: Spot,
  terrain: Terrain,
  ceiling: Int,
  first: Int,
  last: Int,
) {
  spec parts = centimeters_between(from, lamp.at)
  spec eye = terrain.height(from) + eye_height

  require 0 < first <= last < parts
  require every at: Spot {
    if at.lies_between(from.part_way(lamp.at, first, parts), from.part_way(lamp.at, last, parts)) {
      terrain.height(at) <= ceiling
    }
  }

  require (ceiling - eye) * parts <= min((lamp.height - eye) * first, (lamp.height - eye) * last)

  claim every part in first..=last { not rises_above_line(lamp, from, terrain, part) }

  prove every part in first..=last { not rises_above_line(lamp, from, terrain, part) } by {
    geometry.part_way_goes_in_order(from, lamp.at, first, part, last, parts)
  }
}
