// The hatchlings' tracks. They're faint by night, and the sunrise colors each by what it was
// heading for.
import gpu
import graphics { RenderPass }
import shading { Quad, Rgb, Rgba, Vec2, black, mix, smoothstep, srgb, vec2 }
import ../rules/colony { Track }
import ../rules/lamps { Source }
import ./shapes { coverage, line, meters }
import ./stage { Stage }

pub const seaward_ink: u32 = 0x0b8a99

pub table ink(lure: Source) -> u32 {
  :pier       => 0x9c5a2a
  :boardwalk  => 0xc79100
  :bakery     => 0x8f1f4b
  :market     => 0x7d8a00
  :garden     => 0xf0620a
  :terrace    => 0xd91f2b
  :corner     => 0x8a35d6
  :bar        => 0x3352e0
  :hotel      => 0xf033a3
  :kiosk      => 0x1fa32e
  :lantern    => 0x1a1024
  :flashlight => 0x59606e
}

data Mark { at: Vec2, forward: Vec2, ink: Rgb }

fn Mark.of(track: Track) -> Mark {
  Mark {
    at: meters(track.from),
    forward: (meters(track.to) - meters(track.from)).normalize_or_zero(),
    ink: srgb(track.lure.map(ink) else seaward_ink),
  }
}

const batch_size = 512
const mark_reach: F32 = 0.24

// A night leaves tens of thousands of marks, so each full batch is sent to the GPU just once.
pub type Marks { batches: List<gpu.Buffer<Mark>> = [] }

pub fn Marks.new() -> Marks { Marks {} }

pub fn Marks.catch_up(edit self, tracks: [Track]) {
  while tracks.size >= @sent() + batch_size {
    @batches.push(gpu.Buffer.of(tracks[@sent()..@sent() + batch_size].map(Mark.of)))
  }
}

fn Marks.sent(self) -> Int { @batches.size * batch_size }

pub fn Marks.draw(self, edit pass: RenderPass, tracks: [Track], stage: Stage) {
  for batch in @batches { draw_batch(edit pass, batch, stage) }
  draw_batch(edit pass, gpu.Buffer.of(tracks[@sent()..].map(Mark.of)), stage)
}

fn draw_batch(edit pass: RenderPass, batch: gpu.Buffer<Mark>, stage: Stage) {
  pass.draw_quads(
    batch,
    :alpha,
    mark => mark.quad(),
    (pixel, mark) => mark.color_at((pixel.uv * 2 - 1) * mark_reach, stage),
  )
}

fn Mark.quad(self) -> Quad {
  Quad { center: @at, across: @forward * mark_reach, down: @forward.perpendicular() * mark_reach }
}

// A pair of flipper marks makes an arrowhead that points along x, the way that the turtle went.
fn flippers(at: Vec2) -> F32 {
  line(vec2(at.x, at.y.abs()), vec2(0.025, 0.03), vec2(-0.03, 0.095)) - 0.014
}

fn Mark.color_at(self, at: Vec2, stage: Stage) -> Rgba {
  sunrise = stage.sky.sunrise
  above_the_swash = smoothstep(0, 0.5, stage.relief.from_shore(@at))
  strength = mix(0.32, 0.95, sunrise) * above_the_swash
  black.mix(@ink, sunrise).with_alpha(coverage(flippers(at), stage.blur) * strength)
}
