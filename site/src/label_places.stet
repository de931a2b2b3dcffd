// Where the morning's labels stand, so that each can be read and few cover tracks.
import ./camera { Camera }
import ./crowding { Crowding }
import ./picture/lampposts { hood_radius }
import ./rules/geometry { Rectangle, Spot, map_depth, map_width }
import ./rules/lamps { Source }
import ./rules/town

// A label is drawn at just this size, in pixels, whatever the font.
pub const label_height = 22

pub fn label_width(source: Source) -> Int { 28 + 8 * source.title.size }

// The pixels that are left clear above and below a label, and on each side.
pub const label_margin = 4

// What a label asks for: a box of this many centimeters, near its lamp and inside `room`.
pub data Request { lamp: Spot, width: Size, height: Size, room: Rectangle }

const whole_map = Rectangle { left: 0, top: 0, right: map_width, bottom: map_depth }

// A label is on the screen if its lamp is, and otherwise stays with it.
pub fn Request.of(source: Source, lamp: Spot, camera: Camera) -> Request {
  Request {
    lamp,
    width: in_centimeters(label_width(source) + 2 * label_margin, camera.scale()),
    height: in_centimeters(label_height + 2 * label_margin, camera.scale()),
    room: if camera.shows(lamp, hood_radius) { camera.in_view() } else { whole_map },
  }
}

fn in_centimeters(pixels: Int, pixels_per_centimeter: F64) -> Size {
  (F64(pixels) / pixels_per_centimeter).ceil().to_int_clamped(0, 10_000_000)
}

// A box for each request. The earlier ones have first choice.
pub fn place_labels(
  requests: [Request],
  toolbar: Rectangle,
  crowding: Crowding,
) -> List<Rectangle> {
  claim result.size == requests.size and every k, box in result {
    box.right - box.left == requests[k].width and box.bottom - box.top == requests[k].height
  }

  claim every later in 0..result.size {
    every earlier in 0..later { are_apart(result[earlier], result[later]) }
  }

  claim every box in result { are_apart(toolbar, box) }

  lamps = requests.map(request => square_around(request.lamp, hood_radius))
  var taken: List<Rectangle> = [toolbar]
  for request in requests { taken.push(free_box(request, taken, lamps, crowding)) }
  taken[1..]
}

// A label keeps to its light's town side where it can, and otherwise takes the best place that's
// free.
fn free_box(
  request: Request,
  taken: [Rectangle],
  lamps: [Rectangle],
  crowding: Crowding,
) -> Rectangle {
  claim result.right - result.left == request.width and result.bottom - result.top == request.height
  claim every other in taken { are_apart(other, result) }

  if request.town_side_box() is some(box) and is_free(box, taken) { return box }
  request.best_free_box(taken, lamps, crowding) else request.stacked_above(taken)
}

// Centimeters from a lamp to the middle of its label's bottom edge.
const to_town_side = 330
const to_sea_side = -90
const to_far_town_side = 600
const to_far_sea_side = -400
const aside = 450
const far_aside = 600

// Where a label would like to stand, east and south of its lamp, with the best first.
const favorite_offsets: List<(Int, Int)> = [
  (0, to_town_side), (0, to_sea_side),
  (aside, to_sea_side), (-aside, to_sea_side),
  (aside, to_town_side), (-aside, to_town_side),
  (0, to_far_sea_side), (0, to_far_town_side),
  (far_aside, to_town_side), (-far_aside, to_town_side),
]

// A label goes no further than this from its lamp to get off the tracks.
const nearby = 450

// The lights that line the promenade have the town behind them, where there are few tracks. Such a
// light's label may slide along to stay in its room, but not up or down.
fn Request.town_side_box(self) -> Rectangle? {
  if not town.is_along_promenade(@lamp) { return none }
  box = @box_in_room(@lamp.x, @lamp.y + to_town_side)
  if box.bottom == @lamp.y + to_town_side { box } else { none }
}

// Wherever nearby it covers the fewest lamps, and then the fewest tracks. If nowhere nearby is
// free, it's the nearest place that is.
fn Request.best_free_box(
  self,
  taken: [Rectangle],
  lamps: [Rectangle],
  crowding: Crowding,
) -> Rectangle? {
  boxes = @places(taken).map(((x, y)) => @box_in_room(x, y))
  free = boxes.filter(box => is_free(box, taken))
  free.min_by(
    box => (
      max(box.distance(@lamp), nearby),
      lamps.count(lamp => not are_apart(lamp, box)),
      crowding.under(box),
    )
  )
}

// In a tiny window every place may be taken, but there's always room above those in its column.
fn Request.stacked_above(self, taken: [Rectangle]) -> Rectangle {
  column = @box_above(@lamp.x, @lamp.y)
  var bottom = column.bottom
  for done, other in taken {
    invariant every earlier in taken[..done] {
      earlier.right <= column.left or column.right <= earlier.left or bottom <= earlier.top
    }

    if other.left < column.right and column.left < other.right { bottom = min(bottom, other.top) }
  }

  @box_above(@lamp.x, bottom)
}

fn Request.box_above(self, x: Int, y: Int) -> Rectangle {
  left = x - @width / 2
  Rectangle { left, top: y - @height, right: left + @width, bottom: y }
}

// The same, but slid into the label's room.
fn Request.box_in_room(self, x: Int, y: Int) -> Rectangle {
  left = max(min(x - @width / 2, @room.right - @width), @room.left)
  @box_above(left + @width / 2, max(min(y, @room.bottom), @room.top + @height))
}

// Where the middle of its bottom edge could go: the places that it would like, and then those that
// are flush with what's in its way, nearest first.
fn Request.places(self, taken: [Rectangle]) -> List<(Int, Int)> {
  var xs: List<Int> = [@lamp.x], ys: List<Int> = [@lamp.y + to_town_side, @lamp.y + to_sea_side]
  for other in taken {
    xs.extend([other.left - @width + @width / 2, other.right + @width / 2])
    ys.extend([other.top, other.bottom + @height])
  }

  flush = xs.flat_map(x => ys.map(y => (x, y)))
  favorite_offsets.map(((east, south)) => (@lamp.x + east, @lamp.y + south))
    + flush.sorted_by(((x, y)) => (x - @lamp.x).abs() + (y - @height / 2 - @lamp.y).abs())
}

fn square_around(at: Spot, radius: Int) -> Rectangle {
  Rectangle { left: at.x - radius, top: at.y - radius, right: at.x + radius, bottom: at.y + radius }
}

fn is_free(box: Rectangle, taken: [Rectangle]) -> Bool { taken.all(other => are_apart(other, box)) }

fn are_apart(one: Rectangle, other: Rectangle) -> Bool {
  // They have no area in common.
  claim if result {
    min(one.right, other.right) <= max(one.left, other.left)
      or min(one.bottom, other.bottom) <= max(one.top, other.top)
  }

  one.right <= other.left
    or other.right <= one.left
    or one.bottom <= other.top
    or other.bottom <= one.top
}
