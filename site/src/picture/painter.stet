// Draws a night, from the ground up.
import browser
import gpu
import graphics { Frame, RenderPass, Texture }
import shading { Camera2d, Rgb, Vec2, black, exp, transparent }
import ../rules/lamps { Lamp }
import ../rules/night { Night }
import ../rules/outlook { Outlook }
import ../rules/terrain { Terrain }
import ./buildings
import ./focus { Focus }
import ./ground
import ./guides
import ./lamplight
import ./lampposts
import ./people
import ./plants
import ./relief { Relief }
import ./sea
import ./sky { Sky, horizon }
import ./stage { Stage }
import ./tracks { Marks }
import ./turtles

// It keeps on the GPU whatever seldom changes. `terrain` and `lamps` are what the relief and the
// lamplight were last drawn from, and `attempt` is the one that left the marks.
pub type Painter {
  relief: Relief,
  lamplight: Texture,
  seed_bed: gpu.Buffer<Vec2>,
  marks: Marks = Marks(),
  attempt: Size = 0,
  terrain: Terrain? = none,
  lamps: List<Lamp> = [],
}

pub fn Painter.new() -> Painter {
  Painter {
    relief: Relief(),
    lamplight: graphics.create_writable_texture(720, 400),
    seed_bed: plants.seed_bed(),
  }
}

// `part_tick` is how much of the next tick has gone by, which keeps motion smooth between ticks.
pub fn Painter.draw(
  edit self,
  canvas: HTMLCanvasElement,
  night: Night,
  attempt: Size,
  outlook: Outlook,
  in_focus: Focus?,
  part_tick: F32,
  camera: Camera2d,
) {
  @catch_up(night, attempt)

  var frame = Frame.new(canvas)
  stage = Stage {
    sky: Sky.over(night, part_tick),
    relief: @relief,
    lamplight: lamplight.with_flashlights(edit frame, @lamplight, night.flashlights(), @relief),
    blur: camera.size.y / F32(frame.height),
  }

  scene = frame.render_to_texture(frame.width, frame.height, transparent, (edit pass) => {
    pass.camera = camera
    @draw_scene(edit pass, night, outlook, stage)
    if in_focus is some(thing) { thing.draw(edit pass, stage.blur) }
  })

  frame.render_to_screen(black, (edit pass) => pass.fill(pixel => {
    pixel.sample(scene, pixel.uv).rgb().map(film_curve)
  }))
}

fn Painter.catch_up(edit self, night: Night, attempt: Size) {
  if @attempt != attempt { (@attempt, @marks) = (attempt, Marks()) }
  @marks.catch_up(night.colony.tracks)

  has_sand_moved = @terrain != night.beach.terrain
  if has_sand_moved {
    @terrain = night.beach.terrain
    @relief.redraw(night.beach.terrain)
  }

  if has_sand_moved or @lamps != night.lamps {
    @lamps = night.lamps
    lamplight.bake(@lamplight, @lamps, @relief)
  }
}

fn Painter.draw_scene(self, edit pass: RenderPass, night: Night, outlook: Outlook, stage: Stage) {
  pass.fill(pixel => backdrop(pixel.position_2d(), stage))
  turtles.draw_at_sea(edit pass, night.colony, stage)
  buildings.draw_boardwalks(edit pass, stage)
  people.draw_footprints(edit pass, night.beach.footprints, stage)
  @marks.draw(edit pass, night.colony.tracks, stage)
  turtles.draw_nests(edit pass, night.colony, stage)
  plants.draw_sea_oats(edit pass, @seed_bed, stage)
  if night.next_nest() is some(nest) { guides.ring_next_nest(edit pass, nest, stage) }
  guides.draw_forecasts(edit pass, outlook, night.colony.nests, stage)
  guides.draw_dark_spots(edit pass, outlook, stage)
  turtles.draw_ashore(edit pass, night.colony, stage)
  people.draw(edit pass, night.walkers, stage)
  buildings.draw_roofs(edit pass, stage)
  plants.draw_palms(edit pass, stage)
  lampposts.draw(edit pass, night.lamps, stage)
}

fn backdrop(at: Vec2, stage: Stage) -> Rgb {
  if at.y < horizon { return stage.sky.color_at(at, stage.blur) }
  sea.over_sand(ground.color_at(at, stage), at, stage)
}

// Lets bright light fade gently to white.
fn film_curve(light: F32) -> F32 { 1 - exp(-light * 1.25) }
