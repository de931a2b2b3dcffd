// People seen from above, and the footprints that they leave.
import gpu
import graphics { RenderPass }
import math { pi }
import shading { Quad, Rgb, Rgba, Vec2, black, direction, random, rgb, sin, smoothstep, srgb, vec2 }
import ../rules/beach { Footprint }
import ../rules/walker { Walker, ticks_per_pace }
import ./shapes { coverage, line, meters, oval, paint, radians }
import ./stage { Stage }

data Print { at: Vec2, angle: F32 }

pub fn draw_footprints(edit pass: RenderPass, footprints: [Footprint], stage: Stage) {
  prints = footprints.map(print => Print { at: meters(print.at), angle: radians(print.toward) })
  pass.draw_quads(
    gpu.Buffer.of(prints),
    :alpha,
    print => Quad.square(print.at, 0.35),
    (pixel, print) => {
      at = pixel.position_2d()
      sole = (at - print.at).rotate(direction(-print.angle))
      outline =
        min(oval(sole - vec2(0.06, 0), vec2(0.15, 0.11)), (sole + vec2(0.12, 0)).length() - 0.085)
      light = stage.light_on(at, stage.relief.slope(at) + (at - print.at) * 6)
      (rgb(0.36, 0.29, 0.23) * light).with_alpha(coverage(outline, stage.blur + 0.02))
    },
  )
}

const shirts: List<Rgb> = [
  srgb(0xff6b5e), srgb(0x36c5d9), srgb(0xffd23f), srgb(0xb98cff), srgb(0xf5f5f0),
]

const hats: List<Rgb> = [srgb(0xf0dca0), srgb(0x3a2418), srgb(0xa8552a)]
const skins: List<Rgb> = [srgb(0xf1c6a5), srgb(0x8d5a3b), srgb(0xc68e63), srgb(0x63402b)]

// `swing` goes from -1 to 1 and back with each two paces.
data Person { at: Vec2, angle: F32, swing: F32, shirt: Rgb, hat: Rgb, skin: Rgb }

pub fn draw(edit pass: RenderPass, walkers: [Walker], stage: Stage) {
  var people = List<Person>()
  for k, walker in walkers {
    if not walker.is_home() { people.push(Person.of(walker, k, stage.sky.time)) }
  }

  pass.draw_quads(
    gpu.Buffer.of(people),
    :premultiplied,
    person => Quad.rectangle(person.at, vec2(2, 2), person.angle),
    (pixel, person) => person.color_at(pixel.uv * 2 - 1, stage),
  )
}

fn Person.of(walker: Walker, k: Size, time: F32) -> Person {
  glance = if walker.ticks_walked == 0 { sin(time * 0.4 + random(k) * 9) * 0.7 } else { 0 }
  Person {
    at: meters(walker.at),
    angle: radians(walker.heading) + glance,
    swing: sin(F32(walker.ticks_walked) * pi / F32(ticks_per_pace)),
    shirt: shirts[k % shirts.size],
    hat: hats[k / 2 % hats.size],
    skin: skins[k % skins.size],
  }
}

// The person faces along x.
fn Person.color_at(self, at: Vec2, stage: Stage) -> Rgba {
  (light, blur) = (stage.light_on(@at) + 0.1, stage.blur)
  side = vec2(at.x, at.y.abs())
  swing = if at.y < 0 { -@swing } else { @swing }
  leg = line(side, vec2(0, 0.14), vec2(swing * 0.42, 0.14)) - 0.1
  arm = line(side, vec2(0, 0.42), vec2(-swing * 0.3, 0.45)) - 0.08

  var color = black.with_alpha(0.4 * smoothstep(0.8, 0.2, at.length()))
  color = paint(color, rgb(0.06, 0.08, 0.16) * light, coverage(leg, blur))
  color = paint(color, @skin * light, coverage(arm, blur))
  color = paint(
    color,
    @shirt * light,
    coverage(line(side, Vec2.zero(), vec2(-swing * 0.04, 0.26)) - 0.2, blur),
  )
  crown = (at - vec2(0.04, 0)).length()
  paint(color, @hat * light * (1.1 - crown * 2), coverage(crown - 0.21, blur))
}
