// Where the morning's labels stand, so that none covers another and few cover tracks.
import ./rules/colony { Track }
import ./rules/geometry { Rectangle, Spot, map_width }
import ./rules/lamps { Source }
import ./rules/town

// A label is drawn at just this size, in pixels, whatever the font.
pub const label_height = 22

pub fn label_width(source: Source) -> Int { 28 + 8 * source.title.size }

// The pixels that are left clear above and below a label, and on each side. style.css lifts a
// caption by as much.
const margin = 4

// What a label asks for: a box of this many centimeters, near its lamp.
pub data Request { lamp: Spot, width: Size, height: Size }

pub fn Request.of(source: Source, lamp: Spot, pixels_per_centimeter: F64) -> Request {
  Request {
    lamp,
    width: in_centimeters(label_width(source) + 2 * margin, pixels_per_centimeter),
    height: in_centimeters(label_height + 2 * margin, pixels_per_centimeter),
  }
}

fn in_centimeters(pixels: Int, pixels_per_centimeter: F64) -> Size {
  (F64(pixels) / pixels_per_centimeter).ceil().to_int_clamped(0, 10_000_000)
}

// A box for each request. The earlier ones have first choice.
pub fn place_labels(requests: [Request], tracks: [Track]) -> List<Rectangle> {
  claim result.size == requests.size and every k, box in result {
    box.right - box.left == requests[k].width and box.bottom - box.top == requests[k].height
  }

  claim every later in 0..result.size {
    every earlier in 0..later { are_apart(result[earlier], result[later]) }
  }

  var boxes = List<Rectangle>()
  for request in requests { boxes.push(free_box(request, boxes, tracks)) }
  boxes
}

// Where a label may stand, in centimeters from its lamp, with the best first.
const offsets: List<(Int, Int)> = [
  (0, 330), (0, -90), (450, -90), (-450, -90), (450, 330), (-450, 330), (0, -400), (0, 600),
  (600, 330), (-600, 330),
]

// Any further south, a label could be under the toolbar.
const southmost = 3650

// A street lamp's label is on its town side, if that's free. Out on the beach, tracks can come from
// any side, so a label goes wherever it covers the fewest.
fn free_box(request: Request, taken: [Rectangle], tracks: [Track]) -> Rectangle {
  claim result.right - result.left == request.width and result.bottom - result.top == request.height
  claim every other in taken { are_apart(other, result) }

  boxes =
    offsets.map(((east, south)) => request.box_above(request.lamp.x + east, request.lamp.y + south))
  free = boxes.filter(box => is_on_show(box) and taken.all(other => are_apart(other, box)))
  if free.first() is some(best) and best == boxes[0] and best.bottom > town.promenade.top {
    return best
  }

  if free.min_by(box => tracks.count(track => covers(box, track.to))) is some(box) { return box }

  // In a tiny window every place may be taken, but there's always room above those in its column.
  column = request.box_above(request.lamp.x, request.lamp.y)
  var bottom = column.bottom
  for done, other in taken {
    invariant every earlier in taken[..done] {
      earlier.right <= column.left or column.right <= earlier.left or bottom <= earlier.top
    }

    if other.left < column.right and column.left < other.right { bottom = min(bottom, other.top) }
  }

  request.box_above(request.lamp.x, bottom)
}

fn Request.box_above(self, x: Int, y: Int) -> Rectangle {
  left = x - @width / 2
  Rectangle { left, top: y - @height, right: left + @width, bottom: y }
}

fn is_on_show(box: Rectangle) -> Bool {
  box.left >= 0 and box.right <= map_width and box.top >= 0 and box.bottom <= southmost
}

fn are_apart(one: Rectangle, other: Rectangle) -> Bool {
  // They have no area in common.
  claim if result {
    min(one.right, other.right) <= max(one.left, other.left)
      or min(one.bottom, other.bottom) <= max(one.top, other.top)
  }

  one.right <= other.left
    or other.right <= one.left
    or one.bottom <= other.top
    or other.bottom <= one.top
}

fn covers(box: Rectangle, at: Spot) -> Bool {
  box.left <= at.x <= box.right and box.top <= at.y <= box.bottom
}
