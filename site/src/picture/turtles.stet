// The nests and the hatchlings, which are drawn many times larger than life.
import gpu
import graphics { RenderPass }
import math { pi, tau }
import shading {
  Quad, Rgba, Vec2, black, cos, direction, exp, mix, random, rgb, saturate, sin, smoothstep,
  transparent, vec2,
}
import ../rules/colony { Colony, ticks_per_crawl }
import ../rules/hatchling { Status, stride }
import ../rules/ticks { ticks_per_second }
import ./shapes { box, coverage, meters, oval, paint, radians }
import ./sky { horizon }
import ./stage { Stage }

const crawl_seconds = F32(ticks_per_crawl) / F32(ticks_per_second)
const ribbon = rgb(1, 0.2, 0.06)

// `unrest` rises to 1 as a nest comes due, and is 0 once it's empty.
data Mound { at: Vec2, unrest: F32, is_open: Bool }

pub fn draw_nests(edit pass: RenderPass, colony: Colony, stage: Stage) {
  mounds = colony.nests.map(nest => {
    seconds_left = F32(nest.due) / F32(ticks_per_second) - stage.sky.time
    unrest = if nest.eggs > 0 { smoothstep(9, 0, seconds_left) } else { 0 }
    Mound { at: meters(nest.at), unrest, is_open: seconds_left <= 0 }
  })

  pass.draw_quads(
    gpu.Buffer.of(mounds),
    :premultiplied,
    mound => Quad.square(mound.at, 1.3),
    (pixel, mound) => mound.color_at(pixel.position_2d() - mound.at, stage),
  )
}

// The sand boils before it erupts. Volunteers have fenced it with four stakes and a ribbon.
fn Mound.color_at(self, at: Vec2, stage: Stage) -> Rgba {
  radius = at.length()
  light = stage.light_on(@at + at)
  boil = sin(radius * 16 - stage.sky.time * 7) * @unrest * 0.25
  hollow = paint(transparent, black, smoothstep(0.85, 0.25, radius) * (0.5 + boil))

  egg = (at.rotate(direction(@at.x)).abs() - vec2(0.16, 0.14)).length() - 0.125
  shells = if @is_open { max(egg.abs() - 0.02, sin(at.x * 23 + at.y * 14) * 0.05) } else { egg }
  clutch = paint(hollow, light * 1.1 + 0.25, coverage(shells, stage.blur))

  square = at.rotate(direction(0.6 + sin(@at.x) * 0.3))
  fence = box(square, vec2(0.75, 0.75)).abs() - 0.022
  fenced = paint(clutch, ribbon * (light + 0.35), coverage(fence, stage.blur))
  paint(fenced, light * 0.15, coverage((square.abs() - 0.75).length() - 0.085, stage.blur))
}

// `stroke` swings from -1 to 1 as the flippers sweep.
data Figure { at: Vec2, angle: F32, size: F32, stroke: F32, opacity: F32 = 1, status: Status }

pub fn draw_at_sea(edit pass: RenderPass, colony: Colony, stage: Stage) {
  draw_figures(
    edit pass,
    figures_of(colony, stage).filter(figure => figure.status == :swimming),
    stage,
  )
}

pub fn draw_ashore(edit pass: RenderPass, colony: Colony, stage: Stage) {
  draw_figures(
    edit pass,
    figures_of(colony, stage).filter(figure => figure.status != :swimming),
    stage,
  )
}

fn figures_of(colony: Colony, stage: Stage) -> List<Figure> {
  List.filled_by(colony.turtles.size, k => Figure.of(colony, k, stage.sky.time))
}

fn draw_figures(edit pass: RenderPass, figures: [Figure], stage: Stage) {
  pass.draw_quads(
    gpu.Buffer.of(figures),
    :premultiplied,
    figure => Quad.rectangle(figure.at, vec2(4, 4) * figure.size, figure.angle),
    (pixel, figure) => figure.color_at(pixel.uv * 4 - 2, stage) * figure.opacity,
  )
}

// A hatchling is drawn part of the way through its latest stride.
fn Figure.of(colony: Colony, k: Size, time: F32) -> Figure {
  turtle = colony.turtles[k]
  seconds = max(time - F32(colony.last_moved[k]) / F32(ticks_per_second), 0)
  angle = radians(turtle.heading)
  still_to_go = F32(stride) / 100 * smoothstep(crawl_seconds, 0, seconds)
  pace: F32 = if turtle.status == :waiting { 1.2 } else { pi / crawl_seconds }
  stroke = sin(time * pace + random(k) * tau)
  figure = Figure {
    at: meters(turtle.at) - direction(angle) * still_to_go,
    angle: angle + stroke * 0.1,
    size: 0.32 + random(k + 500) * 0.05,
    stroke,
    status: turtle.status,
  }

  if turtle.status == :swimming { figure.after_swimming(seconds) } else { figure }
}

// A swimmer dwindles toward the horizon.
fn Figure.after_swimming(self, seconds: F32) -> Figure {
  nearness = exp(-seconds * 0.11)
  Figure {
    ..self,
    at: vec2(
      @at.x + cos(@angle - @stroke * 0.1) * 4 * (1 - nearness),
      mix(horizon, @at.y, nearness),
    ),
    angle: -pi / 2 + cos(@angle) * nearness,
    size: @size * (0.25 + 0.75 * nearness),
    opacity: smoothstep(0.12, 0.45, nearness),
  }
}

// The turtle faces along x, and is about two units long.
fn Figure.color_at(self, at: Vec2, stage: Stage) -> Rgba {
  blur = stage.blur / @size
  light = stage.light_on(@at)
  shell = oval(at + vec2(0.12, 0), vec2(0.66, 0.5))
  skin = min(oval(at - vec2(0.72, 0), vec2(0.3, 0.22)), @flippers(at))

  // A hatchling has pale edges, which show it up against dark sand.
  edged = paint(
    @surround(at, stage),
    light * 0.3 + rgb(0.12, 0.2, 0.24),
    coverage(min(shell, skin) - 0.045, blur),
  )
  limbs = paint(edged, rgb(0.05, 0.065, 0.05) * light, coverage(skin, blur))
  scutes = min((at.y.abs() - 0.17).abs(), sin(at.x * 9 + at.y.abs() * 4).abs() / 9)
  carapace = rgb(0.035, 0.04, 0.025)
    .mix(rgb(0.2, 0.19, 0.1), smoothstep(0.035, 0, scutes) * saturate(0.05 / blur))
  paint(limbs, carapace * (light + 0.1), coverage(shell, blur))
}

// The flippers take turns on land, and beat together in the water.
fn Figure.flippers(self, at: Vec2) -> F32 {
  sweep = if at.y < 0 and @status != :swimming { -@stroke } else { @stroke }
  side = vec2(at.x, at.y.abs())
  fore = (side - vec2(0.3, 0.32)).rotate(direction(sweep * 0.5 - 1.75))
  blade = oval(vec2(fore.x - 0.4, fore.y - fore.x * fore.x * 0.55), vec2(0.46, 0.17))
  hind = (side - vec2(-0.55, 0.25)).rotate(direction(-sweep * 0.25 - 2.6))
  min(blade, oval(hind - vec2(0.2, 0), vec2(0.22, 0.12)))
}

// A crawler has a shadow, a swimmer stirs up glowing plankton, and one that's waiting is ringed for
// the rescuers.
fn Figure.surround(self, at: Vec2, stage: Stage) -> Rgba {
  match @status {
    :crawling => black.with_alpha(0.3 * smoothstep(1.3, 0.4, at.length()))
    :swimming =>
      (rgb(0.1, 0.8, 0.9) * smoothstep(1.6, 0, (at + vec2(0.4, 0)).length())).with_alpha(0)
    :waiting =>
      ribbon.opaque() * (0.8 * coverage((at.length() - 1.5).abs() - 0.05, stage.blur / @size))
  }
}
