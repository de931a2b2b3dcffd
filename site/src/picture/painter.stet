// Draws a night, from the ground up.
import browser
import graphics { Frame, RenderPass }
import shading { Camera2d, Rgb, Vec2, black, exp, transparent }
import ../rules/night { Night }
import ../rules/terrain { Terrain }
import ./ground
import ./relief { Relief }
import ./sea
import ./sky { Sky, horizon }
import ./stage { Stage }

// It keeps on the GPU whatever seldom changes. `terrain` is what the relief was last drawn from.
pub type Painter { relief: Relief, terrain: Terrain? = none }

pub fn Painter.new() -> Painter { Painter { relief: Relief() } }

pub fn Painter.draw(edit self, canvas: HTMLCanvasElement, night: Night, camera: Camera2d) {
  @catch_up(night)

  var frame = Frame.new(canvas)
  stage = Stage { sky: Sky.over(night), relief: @relief, blur: camera.size.y / F32(frame.height) }
  scene = frame.render_to_texture(frame.width, frame.height, transparent, (edit pass) => {
    pass.camera = camera
    @draw_scene(edit pass, stage)
  })

  frame.render_to_screen(black, (edit pass) => pass.fill(pixel => {
    pixel.sample(scene, pixel.uv).rgb().map(film_curve)
  }))
}

fn Painter.catch_up(edit self, night: Night) {
  if @terrain != night.beach.terrain {
    @terrain = night.beach.terrain
    @relief.redraw(night.beach.terrain)
  }
}

fn Painter.draw_scene(self, edit pass: RenderPass, stage: Stage) {
  pass.fill(pixel => backdrop(pixel.position_2d(), stage))
}

fn backdrop(at: Vec2, stage: Stage) -> Rgb {
  if at.y < horizon { return stage.sky.color_at(at, stage.blur) }
  sea.over_sand(ground.color_at(at, stage), at, stage)
}

// Lets bright light fade gently to white.
fn film_curve(light: F32) -> F32 { 1 - exp(-light * 1.25) }
