// Palms in the gardens, and sea oats, which spring up wherever there's a dune.
import gpu
import graphics { RenderPass }
import math { tau }
import shading { Quad, Vec2, floor, fract, noise, random, rgb, sin, smoothstep, vec2 }
import ./shapes { coverage, map_size }
import ./stage { Stage }

// Every place where a tuft could grow.
pub fn seed_bed() -> gpu.Buffer<Vec2> {
  gpu.Buffer.filled_by(4500, k => vec2(random(2 * k) * map_size.x, 12 + random(2 * k + 1) * 18))
}

pub fn draw_sea_oats(edit pass: RenderPass, seeds: gpu.Buffer<Vec2>, stage: Stage) {
  pass.draw_quads(
    seeds,
    :alpha,
    root => Quad.square(
      root,
      0.6 * smoothstep(0, 0.25, stage.relief.dune(root) - 0.3 - noise(root * 9) * 0.7),
    ),
    (pixel, root) => {
      leaf = Leaf.at(pixel.uv * 2 - 1, 11, root, stage.sky.time)
      color = rgb(0.08, 0.18, 0.07).mix(rgb(0.42, 0.48, 0.16), leaf.along)
      shape = leaf.aside.abs() - 0.075 * (1 - leaf.along)
      (color * stage.light_on(root)).with_alpha(
        coverage(shape, stage.blur * 2) * smoothstep(1, 0.8, leaf.along)
      )
    },
  )
}

const palms: List<Vec2> = [
  vec2(5.7, 34.2), vec2(12, 35), vec2(17.2, 38.6), vec2(24.2, 37.8), vec2(28.2, 38.6),
  vec2(34.8, 34.4), vec2(49.4, 34.6), vec2(55.6, 38.8), vec2(61.6, 37.4), vec2(67, 34.2),
]

pub fn draw_palms(edit pass: RenderPass, stage: Stage) {
  pass.draw_quads(
    gpu.Buffer.of(palms),
    :alpha,
    root => Quad.square(root, 2.3),
    (pixel, root) => {
      leaf = Leaf.at(pixel.uv * 2 - 1, 9, root, stage.sky.time)
      leaflets = 0.78 + 0.22 * sin((leaf.along - leaf.aside.abs()) * 60)
      shape = leaf.aside.abs() - 0.62 * leaf.along * (1 - leaf.along) * leaflets
      color = rgb(0.08, 0.26, 0.1).mix(rgb(0.34, 0.6, 0.18), leaf.along) * (1 + leaf.aside * 4)
      light = stage.sky.light_on(Vec2.zero()) + stage.lamplight_on(vec2(root.x, 32)) * 0.2 + 0.04
      (color * light).with_alpha(coverage(shape, stage.blur / 2))
    },
  )
}

// A place on the nearest of a ring of leaves. `along` runs from 0 at its root to 1 at its tip, and
// `aside` is the distance from its midrib.
data Leaf { along: F32, aside: F32 }

fn Leaf.at(place: Vec2, count: F32, root: Vec2, time: F32) -> Leaf {
  radius = place.length()
  bend = radius * (0.035 + 0.012 * sin(time * 1.1 + root.x * 0.5))
  turn = fract(place.y.atan2(place.x + 1e-6) / tau + root.x + bend) * count
  length = 0.68 + 0.3 * noise(vec2(floor(turn), floor(root.x * 7)))
  Leaf { along: radius / length, aside: (fract(turn) - 0.5) * radius * tau / count }
}
