// What the pointer does on the map, whether it's moved by a mouse, a finger or the keys.
import extra/gestures { Pointers }
import ./framing
import ./game
import ./picture/focus { Focus }
import ./rules/geometry { Bearing, Spot }
import ./rules/hatchling { Yolk }
import ./rules/lamps { Lamp, Source }
import ./rules/terrain { dune_radius }
import ./rules/town

pub type Tool = hand | shovel | rake

// What the press that's under way has hold of. A finger that has just landed on the sand waits a
// few ticks, since it may be the first of two.
type Grip = hood(Source) | sand | map | landing(ticks_left: Int)

const ticks_to_land = 5

// Which turtle of which attempt.
data Tag { attempt: Size, turtle: Size }

// A tap turns a hood by this many degrees.
const notch = 30

// A key moves the pointer by this many centimeters.
const key_step = 50

pub var tool = Tool.hand

// The lamp that the arrow keys turn.
pub var picked: Source? = none

var pointers = Pointers()
var grip: Grip? = none
var cursor: (F64, F64)? = none
var is_steered_by_keys = false

// The hatchling whose panorama is shown for as long as it crawls.
var followed: Tag? = none

live pointed_at: Spot? = @cursor.map(((x, y)) => framing.camera.spot_under(x, y))

// The browser draws no pointer for the keys, so the page has to.
pub live key_cursor = if @is_steered_by_keys { @cursor } else { none }

pub live in_focus = find_focus()

pub fn choose(chosen: Tool) { @tool = chosen }

pub fn pick_next_lamp() {
  hooded = game.tonight.hooded_lamps()
  position = hooded.find_where(source => source == @picked) else -1
  @picked = hooded[(position + 1) % hooded.size]
  (@cursor, @followed) = (none, none)
  framing.show(spot_for_keys())
}

pub fn steer(toward: Bearing) {
  to = spot_for_keys().moved(toward, key_step)
  framing.show(to)
  (@cursor, @picked, @is_steered_by_keys) = (framing.camera.in_window(to), none, true)
}

// A key that's held goes on digging, but it mustn't spend the night's rescues.
pub fn tap_by_key(is_held: Bool) {
  if hood_under_pointer() is some(source) {
    game.nudge_hood(source, notch)
  } else if @tool == :hand {
    tap_turtle(may_rescue: not is_held)
  } else {
    move_sand()
  }
}

pub fn zoom_by_key(scale: F64) { framing.zoom_about(spot_for_keys(), scale) }

// The keys go on from the lamp that's picked or from the pointer, and otherwise from the middle.
fn spot_for_keys() -> Spot {
  if @picked is some(source) and game.tonight.lamp(source) is some(lamp) { return lamp.at }
  @pointed_at else framing.camera.middle()
}

// A hood can be turned with any tool in hand, and a second finger or button always moves the map.
pub fn press(event: PointerEvent) {
  @pointers.press(event)
  (@cursor, @picked, @is_steered_by_keys) = ((event.x, event.y), none, false)
  @grip = if @pointers.count() > 1 or event.button != 0 {
    :map
  } else if hood_under_pointer() is some(source) {
    :hood(source)
  } else if @tool == :hand {
    :map
  } else if event.touch {
    :landing(ticks_to_land)
  } else {
    :sand
  }

  if @grip == :sand { move_sand() }
}

pub fn move(event: PointerEvent) {
  (@cursor, @picked, @is_steered_by_keys) = ((event.x, event.y), none, false)
  motion = @pointers.move(event) else return
  match @grip {
    some(:hood(source)) => game.point_hood(source, framing.camera.spot_under(event.x, event.y))
    some(:map) => framing.follow(motion)
    else => {}
  }
}

pub fn lift(event: PointerEvent) {
  was_tap = @pointers.lift(event)
  if was_tap and @grip is some(:hood(source)) { game.nudge_hood(source, notch) }

  // A finger can't hover, so a jammed hood stays picked, and goes on saying why it didn't turn.
  if @in_focus is some(:lamp(lamp)) and lamp.is_jammed { @picked = lamp.source }
  if was_tap and @grip == :map { tap_turtle(may_rescue: @tool == :hand and event.button == 0) }
  if @grip is some(:landing(_)) { move_sand() }
  let_go(event)
}

pub fn cancel(event: PointerEvent) {
  @pointers.cancel(event)
  let_go(event)
}

fn let_go(event: PointerEvent) {
  if @pointers.count() == 0 { @grip = none }
  if event.touch { leave() }
}

pub fn leave() { @cursor = none }

pub fn zoom(event: PointerEvent) {
  event.prevent_default()
  framing.follow(gestures.wheel(event, always_zooms: true))
}

// The shovel and the rake go on working for as long as they're held down.
pub fn work_the_sand() {
  match @grip {
    some(:landing(ticks)) => @grip = if ticks > 1 { :landing(ticks - 1) } else { :sand }
    some(:sand) => move_sand()
    else => {}
  }
}

fn move_sand() {
  at = @pointed_at else return
  match @tool {
    :shovel => game.pile(at)
    :rake => game.rake(at)
    :hand => {}
  }
}

fn lamp_under_pointer() -> Lamp? {
  at = try @pointed_at
  game.tonight.lamps.first_where(lamp => lamp.at.is_within(framing.camera.reach(), at))
}

fn hood_under_pointer() -> Source? {
  lamp = try lamp_under_pointer()
  if lamp.hood is none { none } else { lamp.source }
}

// Follows a turtle that's crawling, and rescues one that's waiting.
fn tap_turtle(may_rescue: Bool) {
  turtle = turtle_under_pointer() else {
    @followed = none
    return
  }

  tag = Tag { attempt: game.attempt, turtle }
  if game.tonight.colony.turtles[turtle].status == :crawling {
    @followed = tag
  } else if may_rescue {
    // It may have been followed until it was stranded, and its panorama would hide its last crawl.
    if @followed == tag { @followed = none }
    game.rescue(turtle)
  }
}

fn turtle_under_pointer() -> Size? {
  game.tonight.colony.nearest_ashore(try @pointed_at, framing.camera.reach())
}

fn find_focus() -> Focus? {
  if @grip is some(:hood(source)) { return :lamp(try game.tonight.lamp(source)) }
  if @picked is some(source) { return :lamp(try game.tonight.lamp(source)) }
  if @grip is none and lamp_under_pointer() is some(lamp) { return :lamp(lamp) }
  match @tool {
    :shovel | :rake => :brush(try @pointed_at, dune_radius)
    :hand => find_lookout()
  }
}

fn find_lookout() -> Focus? {
  if @followed is some(tag)
      and tag.attempt == game.attempt
      and game.tonight.colony.turtles.get(tag.turtle) is some(turtle)
      and turtle.status == :crawling {
    return lookout(turtle.at, turtle.yolk)
  }

  at = try @pointed_at
  if town.open_sand_around(at) == 0 or game.tonight.sunrise is not none { return none }
  lookout(at, none)
}

fn lookout(at: Spot, yolk: Yolk?) -> Focus {
  :lookout(at, game.tonight.beach.panorama(at, game.tonight.all_lights()), yolk)
}
