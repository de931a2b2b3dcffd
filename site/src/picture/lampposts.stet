// The lamps themselves: a bulb in a hood, a neon sign or a lantern.
import gpu
import graphics { RenderPass }
import shading { Quad, Rgb, Rgba, Vec2, exp, rgb, sin, smoothstep, transparent, srgb, vec2 }
import ../rules/lamps { Lamp }
import ./lamplight { Beam }
import ./shapes { box, coverage, paint }
import ./stage { Stage }
import ./tracks

// A hood is drawn this many centimeters from its bulb, and the morning's labels leave it that room.
pub const hood_radius = 62

const hood_meters: F32 = F32(hood_radius) / 100
const halo_radius: F32 = 4

// By day, a bulb has the color of the tracks that lead to it.
data Post { beam: Beam, ink: Rgb, is_lantern: Bool, is_jammed: Bool, is_dead: Bool }

pub fn draw(edit pass: RenderPass, lamps: [Lamp], stage: Stage) {
  pass.draw_quads(
    gpu.Buffer.of(lamps.map(lamp => Post {
      beam: Beam.of(lamp),
      ink: srgb(tracks.ink(lamp.source)),
      is_lantern: lamp.source == :lantern,
      is_jammed: lamp.is_jammed,
      is_dead: lamp.is_dead(),
    })),
    :premultiplied,
    post => Quad.square(post.beam.at, halo_radius),
    (pixel, post) => {
      beam = post.beam
      at = pixel.position_2d() - beam.at
      fitting = if beam.has_hood() {
        hooded_bulb(at, post, stage)
      } else if post.is_lantern {
        lantern(at, beam, post.ink, stage)
      } else {
        neon_sign(at, beam, stage)
      }

      fitting + halo(at, beam) * ((1 - fitting.a) * (1 - stage.sky.sunrise))
    },
  )
}

// A hood that's jammed is red with rust.
fn hooded_bulb(at: Vec2, post: Post, stage: Stage) -> Rgba {
  (beam, radius) = (post.beam, at.length())
  rim = smoothstep(hood_meters - 0.16, hood_meters - 0.1, radius)
  enamel = if post.is_jammed { rgb(1.1, 0.04, 0.02) } else { rgb(0.015, 0.06, 0.06) }
  metal = enamel.mix(rgb(0.8, 0.52, 0.2), rim)
  shell = coverage(radius - hood_meters, stage.blur) * (1 - beam.opening(beam.at + at))
  filament = if post.is_dead { rgb(0.03, 0.03, 0.04) } else { beam.color * 5 + 1.2 }
  bulb = filament.mix(post.ink * 1.5, stage.sky.sunrise)
  paint(paint(transparent, metal, shell), bulb, coverage(radius - 0.26, stage.blur))
}

fn neon_sign(at: Vec2, beam: Beam, stage: Stage) -> Rgba {
  board = box(at, vec2(1.1, 0.22)) - 0.16
  squiggle = max((at.y - sin(at.x * 9) * 0.13).abs() - 0.055, at.x.abs() - 0.95)
  tubes = coverage(min(squiggle, (board + 0.04).abs() - 0.025), stage.blur)
  neon = (beam.color * 8 + 0.3).mix(beam.color, stage.sky.sunrise)
  paint(paint(transparent, beam.color * 0.08, coverage(board, stage.blur)), neon, tubes)
}

// Four panes of glass, in an iron frame that has a cap.
fn lantern(at: Vec2, beam: Beam, ink: Rgb, stage: Stage) -> Rgba {
  glass = box(at, vec2(0.36, 0.36)) - 0.06
  ribs = max((at.x.abs() - at.y.abs()).abs() - 0.04, glass)
  iron = min(min(glass.abs() - 0.04, ribs), at.length() - 0.13)
  flame = (beam.color * (8 + sin(stage.sky.time * 9)) + 0.3).mix(ink, stage.sky.sunrise)
  panes = paint(transparent, flame, coverage(glass, stage.blur))
  paint(panes, rgb(0.5, 0.25, 0.08), coverage(iron, stage.blur))
}

// The glow of the salt air. It has no alpha, since it only adds light.
fn halo(at: Vec2, beam: Beam) -> Rgba {
  haze = exp(-at.length() * 1.3) * smoothstep(halo_radius, 2, at.length())
  (beam.color * (haze * (0.08 + 1.6 * beam.opening(beam.at + at)))).with_alpha(0)
}
