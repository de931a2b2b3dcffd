// The light that lamps throw on the ground. It approximates the rules in rules/sight.stet, with
// softer edges, so lit sand is roughly where a hatchling would see the lamp.
import gpu
import graphics { Frame, Texture }
import shading { Rgb, Rgba, Vec2, clamp, cos, direction, rgb, smoothstep, transparent, vec2 }
import ../rules/lamps { Lamp, Source, half_beam }
import ../rules/sight { eye_height }
import ./relief { Relief, post_meters }
import ./shapes { map_size, meters, radians }

table glow(source: Source) -> Rgb {
  :hotel      => rgb(1, 0.16, 0.42)
  :kiosk      => rgb(0.2, 0.8, 0.36)
  :lantern    => rgb(1.7, 1.4, 0.4)
  :flashlight => rgb(0.5, 0.56, 0.6)
  else        => rgb(1, 0.5, 0.1)
}

// `aim` is the way that the hood faces, and is zero if there's no hood.
pub data Beam { at: Vec2, height: F32, aim: Vec2, color: Rgb }

pub fn Beam.of(lamp: Lamp) -> Beam {
  Beam {
    at: meters(lamp.at),
    height: F32(lamp.height) / 1000,
    aim: lamp.hood.map(aim => direction(radians(aim))) else Vec2.zero(),
    color: glow(lamp.source) * (F32(lamp.power) / 100),
  }
}

pub fn Beam.has_hood(self) -> Bool { @aim.length_squared() > 0.5 }

const beam_edge = cos(radians(half_beam))

// How much light the hood lets out toward a place.
pub fn Beam.opening(self, toward: Vec2) -> F32 {
  if not @has_hood() { return 1 }
  smoothstep(beam_edge - 0.012, beam_edge + 0.05, (toward - @at).normalize_or_zero().dot(@aim))
}

// Beyond this many meters, a beam is too faint to show.
const farthest: F32 = 32

// Its alpha is how much brighter the ground would be if it rose toward the south, which is enough
// to pick out ripples and footprints later.
fn Beam.light_on(self, at: Vec2, relief: Relief) -> Rgba {
  (opening, distance_squared) = (@opening(at), (@at - at).length_squared())
  if opening <= 0 or distance_squared > farthest * farthest { return transparent }

  toward = (@at - at).normalize_or_zero()
  facing = clamp(1 - relief.slope(at).dot(toward) * 1.2, 0.3, 2)

  // Light is drawn fading faster than it really does, or the far beams would blur into one wash.
  falloff = 20 / (distance_squared + 11) / (1 + distance_squared / 110)
  light = @color * (opening * facing * falloff * @clearance(at, relief))
  light.with_alpha(-toward.y * (light.r + light.g + light.b))
}

// Goes from 1 to 0 as the bulb sinks behind the land.
fn Beam.clearance(self, from: Vec2, relief: Relief) -> F32 {
  eye = relief.height(from) + F32(eye_height) / 1000
  parts = ((@at - from).max_abs_component() / post_meters + 1).to_int_clamped(1, 90)
  var hides_up_to: F32 = -10
  for part in 1..parts {
    along = F32(part) / F32(parts)
    hides_up_to = max(hides_up_to, eye + (relief.height(from.mix(@at, along)) - eye) / along)
  }

  smoothstep(-0.12, 0.25, @height - hides_up_to)
}

// The town's lamps seldom change, so their light is kept in a texture.
pub fn bake(texture: Texture, lamps: [Lamp], relief: Relief) {
  beams = gpu.Buffer.of(lamps.map(Beam.of))
  size = vec2(F32(texture.width), F32(texture.height))
  texture.fill((column, row) => {
    at = (vec2(F32(column), F32(row)) + 0.5) / size * map_size
    light_from(beams.items(), at, relief)
  })
}

// Flashlights move, so they're added afresh to each frame.
pub fn with_flashlights(
  edit frame: Frame,
  baked: Texture,
  flashlights: [Lamp],
  relief: Relief,
) -> Texture {
  if flashlights.is_empty() { return baked }
  beams = gpu.Buffer.of(flashlights.map(Beam.of))
  frame.render_to_texture(baked.width, baked.height, transparent, (edit pass) => {
    pass.fill_with_alpha(:replace, pixel => {
      baked.sample(pixel.uv) + light_from(beams.items(), pixel.uv * map_size, relief)
    })
  })
}

fn light_from(beams: [Beam], at: Vec2, relief: Relief) -> Rgba {
  var light = transparent
  for beam in beams { light += beam.light_on(at, relief) }
  light
}
