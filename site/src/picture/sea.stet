// The sea, from the swash on the sand out to the horizon.
import shading { Rgb, Vec2, exp, fract, mix, noise, rgb, saturate, sin, smoothstep, vec2 }
import ./shapes { coverage, rough_noise }
import ./sky { Sky, horizon, sun_x }
import ./stage { Stage }

// Lays the water over the color of the sand beneath it.
pub fn over_sand(sand: Rgb, at: Vec2, stage: Stage) -> Rgb {
  sky = stage.sky
  depth = swash(at.x, sky.time) - stage.relief.from_shore(at)
  if depth < -0.2 { return sand }

  shallows = sky.by_hour(rgb(0.004, 0.06, 0.1), rgb(0.02, 0.1, 0.16), rgb(0.08, 0.56, 0.55))
  water = sand
    .mix(shallows, 1 - exp(-max(depth, 0) * 1.1) * 0.8)
    .mix(open_water(at, sky), smoothstep(0, 4.5, depth))

  // Plankton make the surf glow faintly at night.
  foam_color = sky.by_hour(rgb(0.16, 0.42, 0.58), rgb(0.5, 0.45, 0.6), rgb(2, 1.8, 1.6))
  lamplight = stage.lamplight_on(at) * smoothstep(horizon, horizon + 3, at.y)
  surface = water + glitter(at, sky) * smoothstep(0, 4, depth) + lamplight * glints(at, sky.time)
  sand.mix(
    surface.mix(foam_color + lamplight, foam(at, depth, sky.time)),
    coverage(-depth, stage.blur),
  )
}

// How far up the sand the latest wave has run. It barely passes the shore that the rules use,
// or a stranded hatchling would seem to be in the water.
fn swash(x: F32, time: F32) -> F32 {
  surge = sin(time * 0.88 + noise(vec2(x * 0.11, 3)) * 5)
  surge * 0.32 + noise(vec2(x * 0.9, time * 0.2)) * 0.22 - 0.4
}

// A place on the water's surface, whose waves crowd together toward the horizon.
fn in_perspective(at: Vec2) -> Vec2 {
  farness = 8 / (max(at.y - horizon, 0) + 1.6)
  vec2((at.x - sun_x) * (0.5 + farness * 0.06), farness * 15 - at.y * 0.9)
}

fn open_water(at: Vec2, sky: Sky) -> Rgb {
  swell = rough_noise(in_perspective(at) * vec2(0.5, 1) + vec2(0, sky.time * 0.35))
  deep = sky.by_hour(rgb(0.002, 0.016, 0.055), rgb(0.012, 0.035, 0.11), rgb(0.03, 0.22, 0.4))
  mirrored = exp(-(at.y - horizon) * 0.55) * (0.15 + swell * 0.6)
  deep.mix(sky.at_horizon(), saturate(mirrored + smoothstep(0.5, 0.8, swell) * 0.07))
}

// The path of sparkles under the moon or the sun.
fn glitter(at: Vec2, sky: Sky) -> Rgb {
  aside = (at.x - sun_x) / (1.5 + max(at.y - horizon, 0) * 0.75)
  path = exp(-aside * aside)
  place = in_perspective(at) * 3
  facets = noise(place + vec2(0, sky.time * 1.1)) * noise(place * 1.3 - vec2(sky.time * 0.7, 0))
  sparkle = smoothstep(0, 0.2, facets - mix(0.8, 0.3, path))
  color = (rgb(0.9, 1.05, 1.1) * (0.04 + sky.moon)).mix(rgb(4, 2.3, 0.8), sky.sunrise)
  color * (sparkle * (0.12 + path) + path * 0.05)
}

// How much lamplight the wavelets throw back.
fn glints(at: Vec2, time: F32) -> F32 {
  0.1 + 0.35 * smoothstep(0.5, 0.85, noise(in_perspective(at) * 2 + vec2(0, time)))
}

fn foam(at: Vec2, depth: F32, time: F32) -> F32 {
  lace = rough_noise(vec2(at.x * 2.2, depth * 4.5 + time * 0.3))
  edge = smoothstep(0.1 + lace * 0.45, 0.02, depth)

  // Each breaker has a sharp front, and trails away behind it.
  behind = fract(depth * 0.5 + time * 0.14 + noise(vec2(at.x * 0.2, depth * 0.3)) * 0.6)
  trail = smoothstep(0, 0.04, behind) * smoothstep(0, 0.3, lace - behind * 1.9)
  breaking = smoothstep(0.2, 0.6, noise(vec2(at.x * 0.16, time * 0.1 + depth * 0.3)))
  saturate(edge * 0.85 + trail * breaking * smoothstep(3.8, 1.2, depth) * 0.7)
}
