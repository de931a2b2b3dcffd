// The part of the map that the window shows. The map always covers the window.
import shading { Camera2d, vec2 }
import extra/gestures { Placement }
import ./rules/geometry { map_depth, map_width }

// The window is measured in CSS pixels, and the placement's scale is pixels per centimeter.
pub type Camera { width: F64, height: F64, placement: Placement }

// Shows as much as will fit, around the middle of the map.
pub fn Camera.new(width: F64, height: F64) -> Camera {
  scale = scale_to_cover(width, height)
  (x, y) = ((width - F64(map_width) * scale) / 2.0, (height - F64(map_depth) * scale) / 2.0)
  Camera { width, height, placement: Placement { x, y, scale } }
}

fn scale_to_cover(width: F64, height: F64) -> F64 {
  max(max(width, 1.0) / F64(map_width), height / F64(map_depth))
}

pub fn Camera.in_meters(self) -> Camera2d {
  pixels_per_meter = F32(@placement.scale * 100.0)
  Camera2d {
    top_left: vec2(F32(-@placement.x), F32(-@placement.y)) / pixels_per_meter,
    size: vec2(F32(@width), F32(@height)) / pixels_per_meter,
  }
}
