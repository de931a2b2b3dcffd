// Words that are pinned to places on the map.
import ./controls
import ./framing
import ./game
import ./picture/focus { Focus }
import ./rules/geometry { Spot, seaward }
import ./rules/lamps { Source }

pub view FocusCaption() {
  if controls.in_focus is some(thing) and describe(thing) is some(words) {
    <Caption above={thing.at()} clearance={thing.radius()}>{words}</Caption>
  }
}

pub view KeyCursor() {
  if controls.key_cursor is some((x, y)) {
    <i class="key-cursor" style.left="{x}px" style.top="{y}px"></i>
  }
}

// Only the browser knows how wide the words are, so style.css is what keeps them on the screen.
view Caption(above: Spot, clearance: Int, children: view()) {
  (x, y) = framing.camera.in_window(above.moved(seaward, clearance))

  <p
    class="caption"
    class.on-screen={framing.camera.shows(above, clearance)}
    style.--x="{x}px"
    style.--y="{y}px"
  >
    children()
  </p>
}

// No tag is wider than this many pixels, at the usual size of text.
const widest_tag = 72.0

// A small tag that stays on something, to make it easy to find. `clearance` is in centimeters.
pub view Pin(beside: Spot, clearance: Int, children: view()) {
  (east, y) = framing.camera.in_window(beside.moved(0, clearance))
  (west, _) = framing.camera.in_window(beside.moved(180, clearance))
  is_on_screen = framing.camera.shows(beside, clearance)
  room_to_east = framing.camera.width - east
  is_west = is_on_screen and room_to_east < min(widest_tag, west)

  <p
    class="pin"
    class.west={is_west}
    class.on-screen={is_on_screen}
    style.--x="{if is_west { west } else { east }}px"
    style.--y="{y}px"
  >
    children()
  </p>
}

pub view NextNest() {
  if game.tonight.next_nest() is some(nest) {
    <Pin beside={nest.at} clearance={145}>"Next nest"</Pin>
  }
}

fn describe(thing: Focus) -> Text? {
  match thing {
    :lamp(lamp) if lamp.hood is none => "{lamp.source.title} · no hood, so hide it with a dune"
    :lamp(lamp) if lamp.is_jammed => "{lamp.source.title} · its hood is jammed tonight"
    :lamp(lamp) if lamp.is_dead() => "{lamp.source.title} · dead tonight"
    :lamp(lamp) => "{lamp.source.title} · drag to turn"
    :brush(_, _) => none
    :lookout(_, seen, some(yolk)) => "Heading for {goal(seen.lure)} · yolk {yolk}"
    :lookout(_, seen, none) => "A hatchling here would head for {goal(seen.lure)}"
  }
}

fn goal(lure: Source?) -> Text {
  match lure {
    none => "the open sky"
    some(:flashlight) => "a flashlight"
    some(source) => "the {source.title.lower_ascii()}"
  }
}
