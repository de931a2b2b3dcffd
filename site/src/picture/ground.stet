// The sand, the promenade, and the gardens behind it.
import shading { Rgb, Vec2, cos, floor, fract, mix, noise, rgb, sin, smoothstep, vec2 }
import ../rules/town { promenade }
import ./shapes { box, coverage, rough_noise }
import ./stage { Stage }

const sand_ends = F32(promenade.top) / 100
const gardens_begin = F32(promenade.bottom) / 100

pub fn color_at(at: Vec2, stage: Stage) -> Rgb {
  if at.y < sand_ends { return sand(at, stage) }
  surface = if at.y < gardens_begin { paving(at, stage.blur) } else { garden(at) }
  surface * stage.light_on(at)
}

fn sand(at: Vec2, stage: Stage) -> Rgb {
  patches = rough_noise(at * 0.3)
  from_shore = stage.relief.from_shore(at) + patches * 1.2
  dryness = smoothstep(1.5, 2.4, from_shore)
  grain = 0.9 + noise(at.rotate(vec2(19, 11))) * 0.1 + patches * 0.1
  bare = rgb(0.4, 0.34, 0.28).mix(rgb(0.72, 0.61, 0.45), dryness) * grain
  color = bare.mix(rgb(0.14, 0.13, 0.07), seaweed(at, from_shore))

  slope = stage.relief.slope(at) + ripples(at) * (smoothstep(2.5, 6, from_shore) * patches)
  sheen = stage.sky.at_horizon() * ((1 - dryness) * 0.05)
  color * stage.light_on(at, slope) + sheen
}

// The slope of the small ridges that the wind leaves.
fn ripples(at: Vec2) -> Vec2 {
  vec2(0.04, 0.17) * cos(at.y * 15 + at.x * 3 + noise(at * 0.7) * 9 + noise(at * 2.1) * 2.5)
}

// The last high tide has left a broken line of it.
fn seaweed(at: Vec2, from_shore: F32) -> F32 {
  near_line = smoothstep(0.4, 0, (from_shore - 2.7).abs())
  smoothstep(0.58, 0.72, rough_noise(at * vec2(3.5, 6)) * near_line) * 0.6
}

// A mosaic of pale and dark waves, between two curbs.
fn paving(at: Vec2, blur: F32) -> Rgb {
  wave = (fract((at.y + sin(at.x * 2.6) * 0.2) / 0.8) - 0.5).abs() * 0.8 - 0.16
  mosaic = rgb(0.56, 0.52, 0.47).mix(rgb(0.3, 0.31, 0.35), coverage(wave, blur))
  stones = mosaic * (0.88 + 0.2 * noise((at * 9).map(floor)))

  from_edge = min(at.y - sand_ends, gardens_begin - at.y)
  curbstone = box(vec2(fract(at.x) - 0.5, from_edge - 0.12), vec2(0.48, 0.09))
  curb = rgb(0.6, 0.57, 0.52) * mix(0.35, 1, coverage(curbstone, blur))
  stones.mix(curb, coverage(from_edge - 0.25, blur))
}

fn garden(at: Vec2) -> Rgb {
  leaves = rough_noise(at * 3.5)
  shrubs = smoothstep(0.5, 0.56, noise(at * 0.8) * 0.7 + leaves * 0.3)
  lawn = rgb(0.13, 0.22, 0.09) * (0.85 + leaves * 0.3)
  green = lawn.mix(rgb(0.05, 0.16, 0.08) * (leaves * 1.6), shrubs)
  green.mix(rgb(0.9, 0.2, 0.4), shrubs * smoothstep(0.8, 0.88, noise(at.rotate(vec2(7, 4)))))
}
