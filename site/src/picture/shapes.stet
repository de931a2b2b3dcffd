// Small formulas that the shaders share. The picture is measured in meters, and a shape is given by
// the distance to its edge, which is negative inside.
import math { tau }
import shading { Rgb, Rgba, Vec2, noise, saturate, vec2 }
import ../rules/geometry { Bearing, Rectangle, Spot, map_depth, map_width }

pub const map_size: Vec2 = vec2(F32(map_width), F32(map_depth)) / 100

pub fn meters(at: Spot) -> Vec2 { vec2(F32(at.x), F32(at.y)) / 100 }

pub fn radians(toward: Bearing) -> F32 { F32(toward) * tau / 360 }

// `reach` is half of its width and half of its height.
pub data Area { center: Vec2, reach: Vec2 }

pub fn Area.of(plot: Rectangle) -> Area {
  Area {
    center: vec2(F32(plot.left + plot.right), F32(plot.top + plot.bottom)) / 200,
    reach: vec2(F32(plot.right - plot.left), F32(plot.bottom - plot.top)) / 200,
  }
}

pub fn box(at: Vec2, reach: Vec2) -> F32 {
  beyond = at.abs() - reach
  beyond.max(Vec2.zero()).length() + min(max(beyond.x, beyond.y), 0)
}

pub fn oval(at: Vec2, reach: Vec2) -> F32 { ((at / reach).length() - 1) * min(reach.x, reach.y) }

pub fn line(at: Vec2, from: Vec2, to: Vec2) -> F32 {
  span = to - from
  (at - from - span * saturate((at - from).dot(span) / max(span.dot(span), 1e-6))).length()
}

// How much of a pixel a shape covers, when its edge is softened over `blur`.
pub fn coverage(distance: F32, blur: F32) -> F32 { saturate(0.5 - distance / blur) }

// Paints a color over a premultiplied one.
pub fn paint(under: Rgba, color: Rgb, amount: F32) -> Rgba { under.mix(color.opaque(), amount) }

pub fn rough_noise(at: Vec2) -> F32 {
  turned = at.rotate(vec2(1.7, 1.2))
  noise(at) * 0.55 + noise(turned) * 0.3 + noise(turned.rotate(vec2(1.7, 1.2))) * 0.15
}
