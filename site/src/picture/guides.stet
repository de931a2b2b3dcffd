// Marks that help the player: which nest is next, where each is likely to go, and where the paths
// are too dark.
import gpu
import graphics { RenderPass }
import shading { Quad, Rgb, Vec2, rgb, sin, smoothstep, vec2 }
import ../rules/colony { Nest }
import ../rules/lamps { Source }
import ../rules/outlook { Outlook }
import ./shapes { coverage, line, meters, radians }
import ./stage { Stage }

const warning = rgb(1.6, 0.06, 0.03)

pub fn heading_color(lure: Source?) -> Rgb {
  if lure is none { rgb(0.2, 1.3, 1.4) } else { warning }
}

pub fn ring_next_nest(edit pass: RenderPass, nest: Nest, stage: Stage) {
  (blur, radius) = (stage.blur, 1.25 + 0.06 * sin(stage.sky.time * 4))
  pass.draw_quads(
    gpu.Buffer.of([meters(nest.at)]),
    :alpha,
    at => Quad.square(at, 1.6),
    (pixel, at) => {
      ring = ((pixel.position_2d() - at).length() - radius).abs() - 0.05
      rgb(2.6, 1.3, 0.3).with_alpha(coverage(ring, blur))
    },
  )
}

// `number` counts from the nest.
data Arrow { at: Vec2, angle: F32, color: Rgb, number: F32 }

pub fn draw_forecasts(edit pass: RenderPass, outlook: Outlook, nests: [Nest], stage: Stage) {
  var arrows = List<Arrow>()
  for k, nest in nests {
    if nest.eggs == 0 { continue }
    for number, track in outlook.forecasts[k] {
      angle = radians(track.from.bearing_to(track.to))
      arrows.push(Arrow {
        at: meters(track.to),
        angle,
        color: heading_color(track.lure),
        number: F32(number),
      })
    }
  }

  (time, blur) = (stage.sky.time, stage.blur)
  pass.draw_quads(
    gpu.Buffer.of(arrows),
    :alpha,
    arrow => Quad.rectangle(arrow.at, vec2(1, 1), arrow.angle),
    (pixel, arrow) => {
      pulse = 0.7 + 0.3 * sin(arrow.number * 0.7 - time * 3)
      fade = smoothstep(0, 2, arrow.number) * smoothstep(17, 9, arrow.number)
      arrow.color.with_alpha(coverage(arrowhead(pixel.uv - 0.5), blur) * pulse * fade)
    },
  )
}

// It points along x.
pub fn arrowhead(at: Vec2) -> F32 {
  line(vec2(at.x, at.y.abs()), vec2(0.08, 0), vec2(-0.08, 0.15)) - 0.04
}

pub fn draw_dark_spots(edit pass: RenderPass, outlook: Outlook, stage: Stage) {
  (blur, strength) = (stage.blur, 0.7 * (1 - stage.sky.sunrise))
  pass.draw_quads(
    gpu.Buffer.of(outlook.dark_spots.map(meters)),
    :alpha,
    at => Quad.square(at, 0.3),
    (pixel, at) => {
      cross = line((pixel.position_2d() - at).abs(), Vec2.zero(), vec2(0.12, 0.12)) - 0.03
      warning.with_alpha(coverage(cross, blur) * strength)
    },
  )
}
