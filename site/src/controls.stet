// What the pointer does on the map.
import extra/gestures { Pointers }
import ./camera { Camera }
import ./game
import ./rules/geometry { Spot }
import ./rules/lamps { Lamp, Source }

pub type Tool = hand | shovel | rake

// What the press that's under way has hold of.
type Grip = hood(Source) | sand | map

// A tap turns a hood by this many degrees.
const notch = 30

pub var tool = Tool.hand
pub var viewport = Camera(1.0, 1.0)

// The lamp that the arrow keys turn.
pub var picked: Source? = none

var pointers = Pointers()
var grip: Grip? = none
var cursor: (F64, F64)? = none

pub live pointed_at: Spot? = @cursor.map(((x, y)) => @viewport.spot_under(x, y))

pub fn choose(chosen: Tool) { @tool = chosen }

pub fn pick_next_lamp() {
  hooded = game.tonight.hooded_lamps()
  position = hooded.find_where(source => source == @picked) else -1
  @picked = hooded[(position + 1) % hooded.size]
}

pub fn resize(width: F64, height: F64) {
  if not @viewport.fits(width, height) { @viewport = Camera(width, height) }
}

// A hood can be turned with any tool in hand, and a second finger or button always moves the map.
pub fn press(event: PointerEvent) {
  @pointers.press(event)
  @cursor = (event.x, event.y)
  @grip = if @pointers.count() > 1 or event.button != 0 {
    :map
  } else if lamp_under_pointer() is some(lamp) and lamp.hood is not none {
    :hood(lamp.source)
  } else if @tool == :hand {
    :map
  } else {
    :sand
  }

  if @grip is some(:hood(source)) { @picked = source }
  work_the_sand()
}

pub fn move(event: PointerEvent) {
  @cursor = (event.x, event.y)
  motion = @pointers.move(event) else return
  match @grip {
    some(:hood(source)) => game.point_hood(source, @viewport.spot_under(event.x, event.y))
    some(:map) => @viewport.follow(motion)
    else => {}
  }
}

pub fn lift(event: PointerEvent) {
  was_tap = @pointers.lift(event)
  if was_tap and @grip is some(:hood(source)) { game.nudge_hood(source, notch) }
  let_go(event)
}

pub fn cancel(event: PointerEvent) {
  @pointers.cancel(event)
  let_go(event)
}

fn let_go(event: PointerEvent) {
  if @pointers.count() == 0 { @grip = none }
  if event.touch { leave() }
}

pub fn leave() { @cursor = none }

pub fn zoom(event: PointerEvent) {
  event.prevent_default()
  @viewport.follow(gestures.wheel(event, always_zooms: true))
}

// The shovel and the rake go on working for as long as they're held down.
pub fn work_the_sand() {
  at = @pointed_at else return
  if @grip != :sand { return }
  match @tool {
    :shovel => game.pile(at)
    :rake => game.rake(at)
    :hand => {}
  }
}

fn lamp_under_pointer() -> Lamp? {
  at = try @pointed_at
  game.tonight.lamps.first_where(lamp => lamp.at.is_within(@viewport.reach(), at))
}
