// The part of the map that the window shows. The map covers the window, though in a cramped one its
// edges can be dragged as far as the scoreboard and the toolbar.
import page { Rect }
import shading { Camera2d, vec2 }
import extra/gestures { Motion, Placement }
import ./rules/geometry { Rectangle, Spot, map_depth, map_width, spot }
import ./rules/town { promenade }

const most_zoom = 6.0

// A phone's shorter side has fewer pixels than this.
const smallest_tablet = 600.0

// The lamps and signs on the promenade's town side reach this far south.
const promenade_lamps_end = promenade.bottom + 110

// How much of the window's top and bottom is under the scoreboard, and the hint and the toolbar.
pub data Covered { above: F64 = 0.0, below: F64 = 0.0 }

// The window is measured in CSS pixels, and the placement's scale is pixels per centimeter. The
// slack is how far the map's top and bottom edges can be dragged into the window.
pub type Camera {
  pub readonly width: F64,
  height: F64,
  placement: Placement,
  pub readonly is_cramped: Bool = false,
  top_slack: F64 = 0.0,
  bottom_slack: F64 = 0.0,
}

// Shows as much as will fit, around the middle of the map. A sideways phone is cramped if that
// would hide the promenade, and then the map is moved up until it doesn't.
pub fn Camera.new(width: F64, height: F64, covered: Covered = Covered {}) -> Camera {
  scale = scale_to_cover(width, height)
  (x, y) = ((width - F64(map_width) * scale) / 2.0, (height - F64(map_depth) * scale) / 2.0)
  lifted = height - covered.below - F64(promenade_lamps_end) * scale
  is_cramped = height < min(width, smallest_tablet) and lifted < y
  if not is_cramped {
    return Camera { width, height, placement: Placement { x, y, scale } }
  }

  // The slack is enough to drag out anything that's covered.
  Camera {
    width,
    height,
    placement: Placement { x, y: lifted, scale },
    is_cramped,
    top_slack: covered.above,
    bottom_slack: covered.below,
  }
}

fn scale_to_cover(width: F64, height: F64) -> F64 {
  max(max(width, 1.0) / F64(map_width), height / F64(map_depth))
}

// The scale when it's zoomed all the way out.
fn Camera.least_scale(self) -> F64 { scale_to_cover(@width, @height) }

pub fn Camera.scale(self) -> F64 { @placement.scale }

pub fn Camera.fits(self, width: F64, height: F64) -> Bool { width == @width and height == @height }

// Pans and zooms, as far as the map's edges allow.
pub fn Camera.follow(edit self, motion: Motion) {
  least = @least_scale()
  @placement.follow(motion, min_scale: least, max_scale: least * most_zoom)
  @placement.x = min(max(@placement.x, @width - F64(map_width) * @placement.scale), 0.0)
  highest = @height - @bottom_slack - F64(map_depth) * @placement.scale
  @placement.y = min(max(@placement.y, highest), @top_slack)
}

// Pans no further than it takes to bring a spot well inside the window.
pub fn Camera.show(edit self, at: Spot) {
  (x, y) = @in_window(at)
  margin = min(@width, @height) / 4.0
  (dx, dy) = (x.clamp(margin, @width - margin) - x, y.clamp(margin, @height - margin) - y)
  @follow(Motion { x, y, dx, dy })
}

pub fn Camera.zoom_about(edit self, at: Spot, scale: F64) {
  (x, y) = @in_window(at)
  @follow(Motion { x, y, scale })
}

pub fn Camera.middle(self) -> Spot { @spot_under(@width / 2.0, @height / 2.0) }

pub fn Camera.spot_under(self, x: F64, y: F64) -> Spot {
  (east, south) = @point_under(x, y)
  spot(east, south)
}

fn Camera.point_under(self, x: F64, y: F64) -> (Int, Int) {
  (east, south) = @placement.point_under(x, y)
  (east.round().to_int_clamped(), south.round().to_int_clamped())
}

// What's under a box of the window, to the nearest centimeter. It may reach beyond the map's edge.
pub fn Camera.area_under(self, box: Rect) -> Rectangle {
  (left, top) = @point_under(box.x, box.y)
  (right, bottom) = @point_under(box.x + box.width, box.y + box.height)
  Rectangle { left, top, right, bottom }
}

pub fn Camera.in_view(self) -> Rectangle {
  @area_under(Rect { x: 0.0, y: 0.0, width: @width, height: @height })
}

// Whether any of a thing that reaches this many centimeters from a spot may be in the window.
pub fn Camera.shows(self, at: Spot, radius: Int) -> Bool {
  seen = @in_view()
  seen.left - radius <= at.x <= seen.right + radius
    and seen.top - radius <= at.y <= seen.bottom + radius
}

pub fn Camera.in_window(self, at: Spot) -> (F64, F64) { @point_in_window(at.x, at.y) }

// The point may be beyond the map's edge.
pub fn Camera.point_in_window(self, east: Int, south: Int) -> (F64, F64) {
  (@placement.x + F64(east) * @placement.scale, @placement.y + F64(south) * @placement.scale)
}

// How near to a thing, in centimeters, a press has to be. It's never less than a fingertip.
pub fn Camera.reach(self) -> Int { (22.0 / @placement.scale).to_int_clamped(80, 300) }

pub fn Camera.in_meters(self) -> Camera2d {
  pixels_per_meter = F32(@placement.scale * 100.0)
  Camera2d {
    top_left: vec2(F32(-@placement.x), F32(-@placement.y)) / pixels_per_meter,
    size: vec2(F32(@width), F32(@height)) / pixels_per_meter,
  }
}
