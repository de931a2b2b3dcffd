// The town's boardwalks and roofs.
import gpu
import graphics { RenderPass }
import shading { Quad, Rgb, Vec2, cos, floor, fract, mix, noise, rgb, sign, sin, smoothstep, vec2 }
import ../rules/town { Style }
import ./shapes { Area, box, coverage }
import ./stage { Stage }

pub fn draw_boardwalks(edit pass: RenderPass, stage: Stage) {
  pass.draw_quads(
    gpu.Buffer.of(town.boardwalks.map(Area.of)),
    :premultiplied,
    area => Quad.rectangle(area.center, area.reach * 2 + 0.2, 0),
    (pixel, area) => {
      at = pixel.position_2d()
      edge = box(at - area.center, area.reach)
      (planks(at, edge, stage.blur) * stage.light_on(at)).opaque() * coverage(edge, stage.blur)
    },
  )
}

fn planks(at: Vec2, edge: F32, blur: F32) -> Rgb {
  row = at.y / 0.3
  weathering = 0.65 + 0.5 * noise(vec2(at.x * 0.5, floor(row))) + 0.2 * noise(at * vec2(2, 30))
  gap = coverage(((fract(row + 0.5) - 0.5).abs() - 0.05) * 0.3, blur)
  rgb(0.4, 0.27, 0.18) * (weathering * mix(1, 0.35, max(gap, coverage(-edge - 0.1, blur))))
}

data Roof { area: Area, style: Style }

const eaves: F32 = 0.3

pub fn draw_roofs(edit pass: RenderPass, stage: Stage) {
  roofs = town.buildings.map(house => Roof { area: Area.of(house.plot), style: house.style })
  pass.draw_quads(
    gpu.Buffer.of(roofs),
    :alpha,
    roof => Quad.rectangle(roof.area.center, roof.area.reach * 2 + 1, 0),
    (pixel, roof) => {
      at = pixel.position_2d() - roof.area.center
      color = match roof.style {
        :cottage => tiled_roof(at, roof.area, stage)
        :hotel => roof_terrace(at, roof.area, stage)
        :hut => striped_awning(at, roof.area, stage)
      }

      color.with_alpha(coverage(box(at, roof.area.reach + eaves), stage.blur))
    },
  )
}

// The way that's uphill, on a roof with four sides.
fn uphill(at: Vec2, area: Area) -> Vec2 {
  inside = area.reach - at.abs()
  if inside.x < inside.y { vec2(-sign(at.x), 0) } else { vec2(0, -sign(at.y)) }
}

// A roof is above the lamps, but catches some of the glow from the street in front of it.
fn roof_light(at: Vec2, area: Area, slope: Vec2, stage: Stage) -> Rgb {
  street = vec2(area.center.x, F32(town.street_y) / 100)
  glow = stage.lamplight_on(street) * 0.25 + rgb(0.1, 0.06, 0.04)
  stage.sky.light_on(slope) * 1.2 + glow * smoothstep(area.reach.y * 1.6, -area.reach.y * 1.5, at.y)
}

fn tiled_roof(at: Vec2, area: Area, stage: Stage) -> Rgb {
  up = uphill(at, area)
  tile = vec2(at.cross(up) / 0.28, at.dot(up) / 0.42)
  clay = rgb(0.62, 0.2, 0.1).mix(rgb(0.2, 0.34, 0.46), smoothstep(0.5, 0.56, noise(area.center)))
  texture = (0.8 + 0.3 * noise(tile.map(floor))) * (1 - 0.25 * fract(tile.y))
    * (1 - 0.15 * cos(tile.x * 6.28))
  lit = clay * texture * roof_light(at, area, up * 0.6, stage)

  pane = (at - vec2(noise(area.center + 9) - 0.5, -1.3)).abs() - vec2(0.22, 0)
  window = box(pane, vec2(0.17, 0.3))
  glass = rgb(2, 1.05, 0.3).mix(rgb(0.5, 0.7, 1), stage.sky.sunrise)
  lit.mix(lit * 0.2, coverage(window - 0.09, stage.blur)).mix(glass, coverage(window, stage.blur))
}

fn striped_awning(at: Vec2, area: Area, stage: Stage) -> Rgb {
  up = uphill(at, area)
  stripe = coverage(cos(at.cross(up) * 8) / 8, stage.blur)
  rgb(0.9, 0.85, 0.75).mix(rgb(0.8, 0.14, 0.12), stripe) * roof_light(at, area, up * 0.6, stage)
}

// The hotel has a lit pool on its roof, and a row of loungers.
fn roof_terrace(at: Vec2, area: Area, stage: Stage) -> Rgb {
  pool = box(at - vec2(-2.2, -0.2), vec2(2.3, 0.7)) - 0.7
  lounger =
    max(box(vec2(fract(at.x) - 0.5, at.y + 0.3), vec2(0.24, 0.75)), (at.x - 3.5).abs() - 1.5)
  stonework = min(min(-box(at, area.reach), pool - 0.2), lounger)
  deck = rgb(0.36, 0.33, 0.33).mix(rgb(0.85, 0.82, 0.78), coverage(stonework, stage.blur))

  ripple = sin(noise(at * 1.8 + stage.sky.time * 0.3) * 14).abs()
  water = rgb(0.02, 0.36, 0.5) * (0.8 + smoothstep(0.5, 0, ripple) * 0.4 + stage.sky.sunrise)
  (deck * roof_light(at, area, Vec2.zero(), stage)).mix(water, coverage(pool, stage.blur))
}
