// What the player is pointing at. A hatchling's panorama is drawn as a ring around it.
import gpu
import graphics { RenderPass }
import math { tau }
import shading { Quad, Rgb, Rgba, Vec2, direction, fract, mix, rgb, sqrt, transparent, vec2 }
import ../rules/geometry { Spot }
import ../rules/hatchling { Yolk }
import ../rules/lamps { Lamp }
import ../rules/panorama { Panorama, Sector, sector_count }
import ./guides { arrowhead, heading_color }
import ./shapes { coverage, meters, paint, radians }

// A lookout is any place on the sand. It has `yolk` if there really is a hatchling there.
pub type Focus =
  | lamp(Lamp)
  | brush(at: Spot, radius: Int)
  | lookout(at: Spot, seen: Panorama, yolk: Yolk?)

pub fn Focus.at(self) -> Spot {
  match self {
    :lamp(lamp) => lamp.at
    :brush(at, _) | :lookout(at, _, _) => at
  }
}

// How far its drawing reaches, in centimeters.
pub fn Focus.radius(self) -> Int {
  match self {
    :lamp(lamp) => if lamp.hood is none { 150 } else { 105 }
    :brush(_, radius) => radius
    :lookout(_, _, _) => 290
  }
}

pub fn Focus.draw(self, edit pass: RenderPass, blur: F32) {
  (center, radius) = (gpu.Buffer.of([meters(@at())]), F32(@radius()) / 100)
  if self is :lookout(_, seen, _) {
    wedges = gpu.Buffer.of(seen.sectors.map(Wedge.of))
    (heading, color) = (radians(seen.heading), heading_color(seen.lure))
    pass.draw_quads(
      center,
      :premultiplied,
      at => Quad.square(at, radius + 0.2),
      (pixel, at) => {
        offset = pixel.position_2d() - at
        arrow = arrowhead((offset.rotate(direction(-heading)) - vec2(1.3, 0)) / 2) * 2
        paint(ring(offset, radius, wedges.items(), blur), color, coverage(arrow, blur))
      },
    )
  } else {
    pass.draw_quads(
      center,
      :alpha,
      at => Quad.square(at, radius + 0.2),
      (pixel, at) => {
        outline = ((pixel.position_2d() - at).length() - radius).abs() - blur * 0.6
        rgb(1.5, 1.5, 1.4).with_alpha(coverage(outline, blur) * 0.6)
      },
    )
  }
}

// `skyline` is how far out across the ring its dark shapes rise.
data Wedge { light: Rgb, skyline: F32 }

fn Wedge.of(sector: Sector) -> Wedge {
  sky = rgb(0.25, 0.75, 1.3) * (F32(sector.sky) / 100)
  glare = rgb(2, 0.9, 0.15) * min(F32(sector.glare) / 350, 6)
  Wedge {
    light: rgb(0.02, 0.035, 0.1) + sky + glare,
    skyline: sqrt(F32(sector.darkness) / 100) * 0.85,
  }
}

const ring_width: F32 = 1.1

fn ring(at: Vec2, radius: F32, wedges: [Wedge], blur: F32) -> Rgba {
  around = fract(at.y.atan2(at.x + 1e-6) / tau + 0.5 / F32(sector_count)) * F32(sector_count)
  wedge = wedges[around.to_int_clamped(0, sector_count - 1)]
  silhouette = coverage(at.length() - mix(radius - ring_width, radius, wedge.skyline), blur)
  border = min((0.5 - (fract(around) - 0.5).abs()) * 0.6, radius - at.length()) - 0.025
  color = wedge.light.mix(rgb(0.002, 0.003, 0.008), max(silhouette, coverage(border, blur)))
  paint(
    transparent,
    color,
    coverage((at.length() - radius + ring_width / 2).abs() - ring_width / 2, blur) * 0.98,
  )
}
