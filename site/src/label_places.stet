// Where the morning's labels stand, so that each can be read and few cover tracks.
import ./camera { Camera }
import ./crowding { Crowding }
import ./rules/geometry { Rectangle, Spot, map_depth, map_width }
import ./rules/lamps { Source }
import ./rules/town

// A label is drawn at just this size, in pixels, whatever the font.
pub const label_height = 22

pub fn label_width(source: Source) -> Int { 28 + 8 * source.title.size }

// The pixels that are left clear above and below a label, and on each side.
pub const label_margin = 4

// A lamp is drawn about this many centimeters from its middle.
const lamp_radius = 62

// What a label asks for: a box of this many centimeters, near its lamp and inside `room`.
pub data Request { lamp: Spot, width: Size, height: Size, room: Rectangle }

const whole_map = Rectangle { left: 0, top: 0, right: map_width, bottom: map_depth }

// A label is on the screen if its lamp is, and otherwise stays with it.
pub fn Request.of(source: Source, lamp: Spot, camera: Camera) -> Request {
  Request {
    lamp,
    width: in_centimeters(label_width(source) + 2 * label_margin, camera.scale()),
    height: in_centimeters(label_height + 2 * label_margin, camera.scale()),
    room: if camera.shows(lamp, lamp_radius) { camera.in_view() } else { whole_map },
  }
}

fn in_centimeters(pixels: Int, pixels_per_centimeter: F64) -> Size {
  (F64(pixels) / pixels_per_centimeter).ceil().to_int_clamped(0, 10_000_000)
}

// A box for each request. The earlier ones have first choice.
pub fn place_labels(
  requests: [Request],
  toolbar: Rectangle,
  crowding: Crowding,
) -> List<Rectangle> {
  claim result.size == requests.size and every k, box in result {
    box.right - box.left == requests[k].width and box.bottom - box.top == requests[k].height
  }

  claim every later in 0..result.size {
    every earlier in 0..later { are_apart(result[earlier], result[later]) }
  }

  claim every box in result { are_apart(toolbar, box) }

  lamps = requests.map(request => square_around(request.lamp, lamp_radius))
  var taken: List<Rectangle> = [toolbar]
  for request in requests { taken.push(free_box(request, taken, lamps, crowding)) }
  taken[1..]
}

// Where a label would like to stand, in centimeters from its lamp, with the best first.
const town_side = 330

const offsets: List<(Int, Int)> = [
  (0, town_side), (0, -90), (450, -90), (-450, -90), (450, town_side), (-450, town_side), (0, -400),
  (0, 600), (600, town_side), (-600, town_side),
]

// A label goes no further than this from its lamp to get off the tracks.
const nearby = 450

// A street lamp's label is on its town side, if that's free. Otherwise a label goes wherever nearby
// it covers the fewest lamps, and then the fewest tracks.
fn free_box(
  request: Request,
  taken: [Rectangle],
  lamps: [Rectangle],
  crowding: Crowding,
) -> Rectangle {
  claim result.right - result.left == request.width and result.bottom - result.top == request.height
  claim every other in taken { are_apart(other, result) }

  usual = request.box_in_room(request.lamp.x, request.lamp.y + town_side)
  if usual.bottom == request.lamp.y + town_side
      and usual.bottom > town.promenade.top
      and taken.all(other => are_apart(other, usual)) {
    return usual
  }

  boxes = request.places(taken).map(((x, y)) => request.box_in_room(x, y))
  free = boxes.filter(box => taken.all(other => are_apart(other, box)))
  best = free.min_by(
    box => (
      max(box.distance(request.lamp), nearby),
      lamps.count(lamp => not are_apart(lamp, box)),
      crowding.under(box),
    )
  )
  if best is some(box) { return box }

  // In a tiny window every place may be taken, but there's always room above those in its column.
  column = request.box_above(request.lamp.x, request.lamp.y)
  var bottom = column.bottom
  for done, other in taken {
    invariant every earlier in taken[..done] {
      earlier.right <= column.left or column.right <= earlier.left or bottom <= earlier.top
    }

    if other.left < column.right and column.left < other.right { bottom = min(bottom, other.top) }
  }

  request.box_above(request.lamp.x, bottom)
}

fn Request.box_above(self, x: Int, y: Int) -> Rectangle {
  left = x - @width / 2
  Rectangle { left, top: y - @height, right: left + @width, bottom: y }
}

// The same, but slid into the label's room.
fn Request.box_in_room(self, x: Int, y: Int) -> Rectangle {
  left = max(min(x - @width / 2, @room.right - @width), @room.left)
  @box_above(left + @width / 2, max(min(y, @room.bottom), @room.top + @height))
}

// Where the middle of its bottom edge could go: the places that it would like, and then those that
// are flush with what's in its way, nearest first.
fn Request.places(self, taken: [Rectangle]) -> List<(Int, Int)> {
  var xs: List<Int> = [@lamp.x], ys: List<Int> = [@lamp.y + town_side, @lamp.y - 90]
  for other in taken {
    xs.extend([other.left - @width + @width / 2, other.right + @width / 2])
    ys.extend([other.top, other.bottom + @height])
  }

  flush = xs.flat_map(x => ys.map(y => (x, y)))
  offsets.map(((east, south)) => (@lamp.x + east, @lamp.y + south))
    + flush.sorted_by(((x, y)) => (x - @lamp.x).abs() + (y - @height / 2 - @lamp.y).abs())
}

fn square_around(at: Spot, radius: Int) -> Rectangle {
  Rectangle { left: at.x - radius, top: at.y - radius, right: at.x + radius, bottom: at.y + radius }
}

fn are_apart(one: Rectangle, other: Rectangle) -> Bool {
  // They have no area in common.
  claim if result {
    min(one.right, other.right) <= max(one.left, other.left)
      or min(one.bottom, other.bottom) <= max(one.top, other.top)
  }

  one.right <= other.left
    or other.right <= one.left
    or one.bottom <= other.top
    or other.bottom <= one.top
}
